# Notes

## Open questions about the spec
Each has the answer that the program gives today.

23. **Should removals, and changes of token or role, ever be refused for memory?** They aren't, as the ticket says, but one that has an idempotency key keeps it in memory for a day. So once the directory is full, tens of thousands of those in a day could use the memory that's kept for revocations, against rule 8.
24. **Is an ownership that a handover passes on a new one?** Yes, since it takes as much memory. So a handover, or a leaving with a successor, gets 507 `memory` if there's no room for the ownerships. A leaving with no successor still works.
25. **Should an administrator's addition wait for a large change to give its memory back?** It doesn't. On a server that's full of grants, one that comes in during a large revocation or preview can get 507, and then work when it's sent again. So a manager who keeps repeating such a preview (question 22) can get it refused again and again.
26. **Should the directory be limited by a revocation's 20 seconds too?** It's only limited by memory. Revoking a delegation takes about 0.1 seconds for each 300,000 memberships that the entitlement's grantors have, so some tens of millions would get it refused.

## Decided questions

1. **Who is a manager?** Whoever owns an entitlement, or holds it with the right to delegate. There is no separate role.
2. **Does an owner hold the entitlement?** No. An owner may grant it, so one person can own two conflicting duties. An owner may also grant it to themselves, which is checked and recorded like any other grant.
3. **What happens to an owner's grants when they stop being an owner?** The ownership was their source, so they end, unless that person also holds the entitlement with the right to delegate.
4. **Does independent support have to be older than the grant it supports?** No. Any source that the grantor has at the moment of the revocation counts.
5. **Who changes groups?** Administrators alone.
6. **May a group with no people in it have conflicting grants?** Yes, since nobody holds them. Adding a person to it is refused.
7. **What does "held it on a past date" mean?** At any moment of that day in UTC. An auditor can also ask about one exact moment.
8. **What happens when someone leaves the company?** An administrator ends their token, memberships, ownerships and grants in one change, for good, and may name a successor to take over what they owned and granted. A handover does the second part alone, for a change of job.
9. **How far are administrators trusted?** Fully. They hold no access themselves, but they issue tokens, so one could act as anybody. The server's log records whose token they replaced.
10. **Should a read wait for the disk, so that its answer is final at once?** Yes, for the changes that were under way when it came in. README.md gives the limits.
11. **Should each manager have a quota?** No. One manager can use up an entitlement's 50,000 grants, or the server's memory, and then nobody can make a grant. Revoking frees the first, but only a restart with more memory frees the second. README.md says what's refused so that the grants can still be ended.
12. **Should the service distrust a clock that jumps far ahead?** No. If the clock is a year ahead for one change, or one look at access or a grant, every grant that was due to expire in that year is over for good. Changes are dated at that moment, and earlier expiries are refused, until the clock catches up. A restart doesn't undo it.
13. **Should a refusal show a manager other people's access?** Yes, since the spec asks for the paths. So a manager who offers a duty to a large group learns how many of its people hold a rival one, and the grants and groups of 20 of them. Nothing is saved, so an auditor can't see that they asked.
14. **Should an owner's repeated shortening be refused for memory too?** It isn't, and nor is an administrator's. So rule 8 doesn't cover an owner's revocations, though question 1 counts an owner as a manager. A few rounds on a full server use up the memory, and a large revocation can then fail until it's restarted with more.
15. **Should reads go on after a change's sync has failed?** They get 503 until the disk syncs again, since a restart could still find that change. That includes a full disk that only says so at the sync, as a network one may.
16. **Does it matter whether the clock is set back before a crash or after it?** No. The exception to rule 5 covers both, for answers whose moment wasn't saved yet, since the restarted server can't tell them apart. A stop while the disk refuses every write counts as a crash.
17. **What's the status of a grant that a handover or a leaving ends, and doesn't replace?** `lost_source`, even if it was made to the leaver, or its grantor could still make it. Its cut says which route ended it.
18. **Is a grant that the person made to the successor replaced too?** Yes, like any other, if the successor has the right without it. The successor then holds it by their own grant, which question 2 allows.
19. **Should a revocation's preview tell a grantor who would lose access?** Only if they own the entitlement or are an auditor, or if every grant that it cuts was made to them. The ticket asks for it always, but that breaks rule 6: a manager could grant a duty to anyone, preview revoking that, and learn whether they hold it otherwise, and until when. Even the count tells. So other grantors get just `ended` and `shortened`, as from the real call, with no `people_affected` or `losses`. Those ids do tell them, without revoking anything, which grants depend on theirs.
20. **Should an owner's preview name the people in a group?** Yes, those who would lose the entitlement, since they hold it by grants that the owner owns. So an owner can learn who is in a group, though only an auditor can list its members.
21. **Should rule 8 cover replies that a manager leaves unread?** No, and it names them as an exception. With 96 MB and a full store, about 115 connections that never read a large preview made an owner's revocation fail, as about 340 that never read a page of grants already did. A lower `max_body_memory` doesn't stop it, since smaller replies do the same, so it's left to the proxy.
22. **Should a manager's previews be rationed?** No, as question 11 has no quota. One with 50,000 grants under them can repeat a preview that takes over a second. Forty at once made a read get 503, and held an owner's revocation up for 27 seconds.

## Rules that must always hold
1. Nobody holds two conflicting duties, by any path. A change that would cause it is refused, and shows the paths.
2. Nobody hands out access that they have no right to hand out, or for longer than they have that right. A replacement counts as the successor's.
3. When a source goes, everything that depended solely on it goes too, even if people delegated to each other in a circle.
4. Access that has independent support stays, unless its grant is revoked, its grantor hands over or leaves, or its holder leaves.
5. The past never changes. An answer about someone's access is final once it's sent, even if a change was under way at the time.
6. An employee can't do an administrator's work, or look up anyone else's access beyond the grants that they made, own or share, and what a refusal for a conflict shows. A grant's `cuts` may name a colleague's grant or group to whoever may see that grant.
7. A change that was acknowledged survives a crash, and no change is ever half made.
8. Whatever grants and directory the service has accepted, an owner or an administrator can end every grant, one entitlement at a time. The exceptions are replies that clients leave unread (question 21), and an owner's or an administrator's own repeated shortening (question 14).
9. From the moment someone leaves, they hold nothing, own nothing and can't sign in, and no grant of theirs is in force.
10. A handover gives nobody access that they didn't have, or for longer, and takes none away that the successor has the right to keep up.
11. A preview changes nothing, and tells the truth. If nothing else changes in between, the real call ends and shortens just the grants that its preview named.
12. No signed-in request is carried out or answered with a query parameter or a field that its route doesn't take.
13. When grants are first refused for memory, an administrator still has room for 1,000 people with a membership each.

## Other rules
- A grant starts at once, and is over at the moment of its expiry. To renew one, make another.
- A grant that would outlast its source is refused, and not trimmed to fit. Only a replacement is trimmed.
- If a grant's remaining sources end sooner than it does, it's shortened to the longest of them.
- A grant that was ended or shortened stays so, even if its grantor gets the right back.
- A group can't be inside itself, at any depth.
- People and groups share one set of names. A name is 1 to 64 of a-z, 0-9, `.`, `-` and `_`, and starts with a letter or a digit. A description has up to 1,000 bytes.
- Nothing is renamed or deleted, and history is kept for good, in memory as well as on disk.
- The memory that's kept for revocations counts the shortenings of every entitlement together, so those of one can get a grant or a shortening refused in another.
- A request that adds nothing, such as a membership that's in force already, isn't refused for memory. Any other refusal of an addition to the directory comes before its 507.
- An entitlement can have 50,000 grants in force, among all of its grantors, so that one change can always revoke them. A grant to a group counts as one.
- One change may compute for 20 seconds, while other writes wait. That's enough to end about 400,000 grants. If a member's removal, a leaving or a handover needs more time than that, or more memory than is left, it's refused, and some of their entitlements have to be revoked first.
- A refusal for a conflict shows one pair of duties for each of the first 20 people by name. The refused grant is among the paths, under an id that's never saved.
- A refusal, or a person's list of access, shows the 10 longest-lasting grants of each entitlement, and says how many there are. An auditor's "why" has them all.
- A path shows one shortest way through the groups, and "why" shows one chain for each grant, even if there are others. For a past moment, they're the same ones each time.
- People and entitlements aren't part of the history. A question about a name gets 404 until it's added, and from then on is answered for earlier moments too.
- An answer about the past shows each grant's end as it stood then. A question about the future is refused.
- Looking up or listing grants waits for changes as a question about access does. The directory, a group's members and `/healthz` don't wait.
- A change to access that comes in while a read is waiting goes after that read.
- The service's time never goes back past its latest change, or a moment that it has answered about.
- A replacement's `expires_at` is the end that it was given, after any trimming, and it starts with no cuts.
- A path never shows `replaced_by`, since that would alter an answer about the past.
- A leaving's `groups` are those that the person was directly in, and `ownerless` is drawn from its `ownerships`. Its lists of grants are oldest first, as are a handover's.
- A leaver keeps their name, and their `is_auditor` stays as it was. `left_at` is left out for everyone else.
- A leaver's request that was waiting for their leaving to be saved gets 401.
- A preview takes its turn among the changes, and holds up other requests while it runs. It leaves its idempotency key unused.
- A preview gets the refusal that the real call would, including one for memory. It saves nothing, so it works on a full disk, where the real call may not.
