# Reviews

## 2027-01-07, at 2f3e466
A second look, where the review below didn't go. The code is the same, so its bug and its questions are still open. I found three more bugs. The first two stop revocations on a server with `STET_MEMORY` set, and the third takes a very large directory. I found no wrong answer about who holds what, and no lost change.

### Tried, on the built server
- Failing writes and syncs, a clock that jumped both ways, and eight kills, among six callers who retried with keys. Of about 3,000 grants, none that was acknowledged was lost or made twice, and no revocation was undone. All 2,358 answers were the same afterwards.
- A full disk, a clock that's a year ahead, and "why" for each day around an expiry at midnight and a break in a membership. The clock, and the disk's faults and size, were faked at the system calls, so no real disk was filled.
- Data from two earlier releases (e2de0f4 and 7dd97a8). With each, 900 answers about the past and a stored response were the same after the upgrade. After a leaving, the old release refused to start, and did the data no harm.
- The data folder reached by a link, and swapped or deleted while in use. A second server was refused, and no write was acknowledged once the files had gone.
- Odd bodies for a handover and a leaving, names such as `null`, `me` and `a..b`, lists at several page sizes, paging "why" during revocations, and one key used by two callers or for two requests.
- Large directories, and not just many grants: up to 1,500,000 memberships, conflicts and removals in a group of 20,000 with 1,000 entitlements, and "why" through a chain of 2,000.

### Bug 1: if managers are in many groups, their grants can make an entitlement's delegations impossible to revoke
**Input.** `STET_MEMORY=96M`. Olga owns `pay`, and grants it to `managers` (A). Ann, who is in it, grants it to Bo (B), and he to Cy (C). A and B may be delegated. There are 3,000 more people in `managers`, and each is also directly in 100 of 1,000 other groups, which have no grants. So far Olga can preview revoking A. Each of the 3,000 then grants `pay` to the next, with no right to delegate, and they go on until one gets 507, at about 4,200 grants. Olga sends `POST /grants/B/revoke`.

**Right answer.** 200, with B and C in `ended`. Rule 8 says that nothing managers do uses up the memory that's needed to end the grants, and README.md that "enough memory is kept for an owner or an administrator to end every grant". If there's no room for that, it's the managers' grants that should have been refused.

**What it did.** 507 `over_memory`, "ask for less at a time", though it would end only two grants. Bo kept `pay`. These got the same:
- Revoking A, by Olga or an administrator, also after a restart.
- Removing Olga as an owner, or removing from `managers` someone who had granted nothing.
- Ann's leaving, and Olga's, with no successor.

The previews already failed after the first 3,000 grants, while new grants were still accepted. Revoking C, which can't be delegated, still worked. After a restart with twice the memory, so did revoking A.

| Memory | Managers | Other groups each | Grants at 507 | Revoking A or B |
|-|-|-|-|-|
| 96 MB | 5,000 | 30 | 5,500 | 200 |
| 96 MB | 4,000 | 40 | 5,300 | 200 |
| 96 MB | 5,000 | 50 | 4,200 | 507 |
| 96 MB | 2,000 | 100 | 5,100 | 507 |
| 96 MB | 3,000 | 100 | 4,200 | 507 |
| 512 MB | 15,000 | 100 | 32,700 | 507 |

In the third and fourth rows, the managers' grants could be delegated, and the server was restarted before the revocations.

### Bug 2: adding people uses up the memory that's kept for revocations, with no warning
**Input.** `STET_MEMORY=96M`, with A, B and C as above, and none of the 3,000. Ann grants `pay` to Cy until she gets 507, at about 8,300 grants. An administrator then adds 160,000 people, and puts each in one group that has no grants. Olga revokes A.

**Right answer.** 200, or else 507 for the people who no longer fit. Rule 8 is only about managers, but README.md's promise is broader, and its exceptions are just repeated shortening and unread replies.

**What it did.** Every person and membership was accepted. Olga and an administrator then each got 503, "the service is low on memory right now", and Cy kept `pay`. At 140,000 people, the preview still worked. That's a lot of people for so small a server, so this is less likely than bug 1.

### Bug 3: "why" for a date times out if thousands of a person's groups were joined that day
**Input.** Ann holds `pay` by one grant, to `managers`. She's also in `all`. On one day, as in a first import, an administrator puts `all` in 10,000 groups that have no grants. An auditor sends `GET /people/ann/why/pay?on=` with that date. `STET_MEMORY` isn't set.

**Right answer.** 200, with `held: true` and her one reason, in a second or so. SPEC.md lets an auditor ask about a past date, and no limit on groups is given. Without `on`, that answer took 0.08 s.

**What it did.** 504, "the request took too long", after 30 s, on both tries. It took 0.5 s with 1,000 groups, 6 to 9 s with 4,000, and about 20 s with 7,000. At 4,000, with the person directly in the groups, other callers weren't held up.

### For the owner to decide
I saw each of these.

1. **A membership or an ownership ignores an expiry, and is made for good.** `PUT /groups/managers/members/cy` with `{"expires_at": "2028-01-01T00:00:00Z"}` got 204, as did naming an owner. No expiry is promised there, but grants take that field, and refuse any that they don't know. Should a route that takes no body give 400 for one? That would also refuse the `{"preview": true}` in the earlier review's first question.
2. **A question about the past that's sent in a body is answered about the present.** `GET /people/sam/why/pay` with `{"on": "2020-01-01"}` got 200 and `held: true`, though his grant was made in 2027. `at` did the same for his access. NOTES.md guards against this mistake in a query alone.
3. **`/healthz` says `ok` while nothing can be saved.** It did with every write or sync failing, and with the data folder deleted, while revocations got 503. A monitor wouldn't notice that access can't be taken away.
4. **On a full disk, an owner can only make small revocations.** Ending one grant worked. Ending about 300 got Olga 507 `full`, and then worked for an administrator. NOTES.md just says that the real call doesn't work on a full disk, so nobody is told to ask one.

## 2027-01-07, at b877e73
One bug, which takes a very large company. I found no wrong answer about who holds what, and no lost change.

### Tried, on the built server
- 150 random histories of 120 changes, against a model written for this review: grants, nested groups, conflicts, owners, revocations, handovers, leavings, their previews, "what" and "why". All agreed, and 36,000 answers about the past were the same after a kill.
- About 45 odd bodies, content types and queries for a revocation, such as `null`, `preview` twice, a form, chunks and gzip. None that asked for a preview revoked anything. Also odd times and dates, and a real expiry.
- Strangers, a replaced token, repeated keys across a restart, 300 races between conflicting grants, five kills under load, and a second server on the same folder.
- A journal cut short. After a clean stop, the server won't start. After a kill, the store takes it for a torn write, logs that, and starts without the lost changes.
- 50,000 grants, and a chain and circle of 5,000 people. With 16 GB, a manager shortened 49,600 grants 106 times before she got 507, and the owner then revoked them all in 7 s. With a full 96 MB, the owner could revoke during floods of reads and previews.

A full or failing disk and the clock weren't tried on the built server.

### Bug: a leaving's preview can stall the service, and be refused, where the real call takes 0.1 s
**Input.** A group `all` has 50,000 people. Olga owns 4,000 entitlements, and has granted each to `all` once. An administrator sends `POST /people/olga/leave` with `{"preview": true}`. `STET_MEMORY` isn't set.

**Right answer.** 200, with the real call's 4,000 `ended`, `people_affected` of 50,000 and 200 `losses`, in about the real call's time. NOTES.md says that a preview "holds up other requests as the real call would", and "gets the refusal that the real call would". This is far below the 400,000 grants that README.md says a leaving can end.

**What it did.** 422 `over_cpu`, "ask for less at once", after 20 s, on both tries. An employee's `GET /me/access` waited 19.9 s behind it. The real call then got 200 in 0.10 s. So the leaving that would take the most access away can be made, for good, but not previewed.

Smaller cases answer, but hold up writes and questions about access for as long as they take:

| People | Entitlements | Preview | Real call |
|-|-|-|-|
| 50,000 | 500 | 4 s | not timed |
| 50,000 | 2,000 | 15 s | 0.05 s |
| 20,000 | 3,000 | 13 s | 0.09 s |

### For the owner to decide
I saw each of these. The first three aren't in NOTES.md.

1. **Removing a member or an owner ignores a request for a preview, and really does it.** `DELETE /groups/managers/members/ann` with `{"preview": true}` got 200, and ended Ann's grant to Bo and his to Cy. Adding her back didn't restore them. `DELETE /entitlements/pay/owners/olga?preview=true` did the same to Olga's grant, and `POST /grants?preview=true` made a grant. No preview is promised there, but the removals answer just as a revocation does, and this is the mistake that the last ticket closed for revocations. Should they get 400?
2. **A grant's `cuts` tell its holder about colleagues further up the chain.** Olga grants to `managers`, Ann to Bo, and Bo to Cy. Once Ann is removed from the group, Cy's grant shows Cy `"member": "ann", "group": "managers"`, though she gets 403 for that group's members. If Olga revokes instead, it shows the id of Olga's grant, which gets Cy 404, and who revoked it. That's useful, but neither rule 6 nor README.md's "no reply tells an employee about a colleague's grant" makes an exception for it.
3. **A list takes another list's `next` as its `from`, and starts again.** `GET /entitlements/order/grants` with the `next` of `/people/olga/grants` got 200 and the first page. Only "why" gives 400. A client that mixed them up would see rows twice.
4. **Unread replies block an owner's revocation (question 21).** On a full 96 MB server, 160 unread previews by one manager got Olga 503, until those connections closed. That breaks rule 8.
5. **A manager's previews delay revocations (question 22).** Forty of 50,000 grants at once held up the owner's revocation, and an employee's read, for 25 s.
6. **An owner's preview names a group's people (question 20),** and a grantor's leaves out the losses that the ticket asks for (question 19).

These are decided already, and are as NOTES.md says. One manager used up an entitlement's 50,000 grants, and its owner then got 409 (question 11). A refused offer to a group showed a manager its people's rival grants (13). On a full 96 MB server, an owner's fifth shortening of the same grants got 500 `unsure` and wasn't made, though she could still end them all (14).
