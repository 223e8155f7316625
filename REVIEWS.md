# Reviews

## 2027-01-07, at b877e73
One bug, which takes a very large company. I found no wrong answer about who holds what, and no lost change.

### Tried, on the built server
- 150 random histories of 120 changes, against a model written for this review: grants, nested groups, conflicts, owners, revocations, handovers, leavings, their previews, "what" and "why". All agreed, and 36,000 answers about the past were the same after a kill.
- About 45 odd bodies, content types and queries for a revocation, such as `null`, `preview` twice, a form, chunks and gzip. None that asked for a preview revoked anything. Also odd times and dates, and a real expiry.
- Strangers, a replaced token, repeated keys across a restart, 300 races between conflicting grants, five kills under load, and a second server on the same folder.
- A journal cut short. After a clean stop, the server won't start. After a kill, the store takes it for a torn write, logs that, and starts without the lost changes.
- 50,000 grants, and a chain and circle of 5,000 people. With 16 GB, a manager shortened 49,600 grants 106 times before she got 507, and the owner then revoked them all in 7 s. With a full 96 MB, the owner could revoke during floods of reads and previews.

A full or failing disk and the clock weren't tried on the built server.

### Bug: a leaving's preview can stall the service, and be refused, where the real call takes 0.1 s
**Input.** A group `all` has 50,000 people. Olga owns 4,000 entitlements, and has granted each to `all` once. An administrator sends `POST /people/olga/leave` with `{"preview": true}`. `STET_MEMORY` isn't set.

**Right answer.** 200, with the real call's 4,000 `ended`, `people_affected` of 50,000 and 200 `losses`, in about the real call's time. NOTES.md says that a preview "holds up other requests as the real call would", and "gets the refusal that the real call would". This is far below the 400,000 grants that README.md says a leaving can end.

**What it did.** 422 `over_cpu`, "ask for less at once", after 20 s, on both tries. An employee's `GET /me/access` waited 19.9 s behind it. The real call then got 200 in 0.10 s. So the leaving that would take the most access away can be made, for good, but not previewed.

Smaller cases answer, but hold up writes and questions about access for as long as they take:

| People | Entitlements | Preview | Real call |
|-|-|-|-|
| 50,000 | 500 | 4 s | not timed |
| 50,000 | 2,000 | 15 s | 0.05 s |
| 20,000 | 3,000 | 13 s | 0.09 s |

### For the owner to decide
I saw each of these. The first three aren't in NOTES.md.

1. **Removing a member or an owner ignores a request for a preview, and really does it.** `DELETE /groups/managers/members/ann` with `{"preview": true}` got 200, and ended Ann's grant to Bo and his to Cy. Adding her back didn't restore them. `DELETE /entitlements/pay/owners/olga?preview=true` did the same to Olga's grant, and `POST /grants?preview=true` made a grant. No preview is promised there, but the removals answer just as a revocation does, and this is the mistake that the last ticket closed for revocations. Should they get 400?
2. **A grant's `cuts` tell its holder about colleagues further up the chain.** Olga grants to `managers`, Ann to Bo, and Bo to Cy. Once Ann is removed from the group, Cy's grant shows Cy `"member": "ann", "group": "managers"`, though she gets 403 for that group's members. If Olga revokes instead, it shows the id of Olga's grant, which gets Cy 404, and who revoked it. That's useful, but neither rule 6 nor README.md's "no reply tells an employee about a colleague's grant" makes an exception for it.
3. **A list takes another list's `next` as its `from`, and starts again.** `GET /entitlements/order/grants` with the `next` of `/people/olga/grants` got 200 and the first page. Only "why" gives 400. A client that mixed them up would see rows twice.
4. **Unread replies block an owner's revocation (question 21).** On a full 96 MB server, 160 unread previews by one manager got Olga 503, until those connections closed. That breaks rule 8.
5. **A manager's previews delay revocations (question 22).** Forty of 50,000 grants at once held up the owner's revocation, and an employee's read, for 25 s.
6. **An owner's preview names a group's people (question 20),** and a grantor's leaves out the losses that the ticket asks for (question 19).

These are decided already, and are as NOTES.md says. One manager used up an entitlement's 50,000 grants, and its owner then got 409 (question 11). A refused offer to a group showed a manager its people's rival grants (13). On a full 96 MB server, an owner's fifth shortening of the same grants got 500 `unsure` and wasn't made, though she could still end them all (14).
