# Notes

## Rules that must always hold
1. Nobody holds two conflicting duties, by any path. A change that would cause it is refused, and shows the paths.
2. Nobody hands out access that they have no right to hand out, or for longer than they have that right. A replacement counts as the successor's.
3. When a source goes, everything that depended solely on it goes too, even if people delegated to each other in a circle.
4. Access that has independent support stays, unless its grant is revoked, its grantor hands over or leaves, or its holder leaves.
5. The past never changes. An answer about someone's access is final once it's sent, even if a change was under way at the time. The one exception is a crash with the clock set back, which README.md describes.
6. An employee can't do an administrator's work, or look up anyone else's access beyond the grants that they made, own or share, and what a refusal for a conflict shows. A grant's `cuts` may name a colleague's grant or group to whoever may see that grant.
7. A change that was acknowledged survives a crash, and no change is ever half made.
8. Whatever grants and directory the service has accepted, an owner or an administrator can end every grant, one entitlement at a time. That has four limits, whose sizes are in README.md:
   - Replies that clients leave unread can use the memory that's kept for it.
   - So can an owner's or an administrator's own repeated shortening.
   - So can the idempotency keys of removals, and of changes of token or role.
   - Only memory limits the directory, so its grantors could have too many memberships to search in the time that one change has.
9. From the moment someone leaves, they hold nothing, own nothing and can't sign in, and no grant of theirs is in force.
10. A handover gives nobody access that they didn't have, or for longer, and takes none away that the successor has the right to keep up.
11. A preview changes nothing, and tells the truth. If nothing else changes in between, the real call ends and shortens just the grants that its preview named.
12. No signed-in request is carried out or answered with a query parameter or a field that its route doesn't take.
13. When grants are first refused for memory, an administrator still has room for 1,000 people with a membership each.

## Other rules
### People and the directory
- A manager is whoever owns an entitlement, or holds it with the right to delegate. There is no separate role.
- Administrators are trusted fully. They hold no access themselves, but they issue tokens, so one could act as anybody. The server's log records whose token they replaced.
- People and groups share one set of names. A name is 1 to 64 of a-z, 0-9, `.`, `-` and `_`, and starts with a letter or a digit. A description has up to 1,000 bytes.
- A group can't be inside itself, at any depth.
- Nothing is renamed or deleted, and history is kept for good, in memory as well as on disk.

### Grants
- An owner may grant an entitlement but doesn't hold it, so one person can own two conflicting duties. An owner's grant to themselves is checked and recorded like any other.
- A grant starts at once, and is over at the moment of its expiry. To renew one, make another.
- A grant that would outlast its source is refused, and not trimmed to fit. Only a replacement is trimmed.
- When a grantor loses a source, which may be their ownership, any other that they have at that moment counts, even one that's newer than their grant. The grant is shortened to the longest of those, or ends if there's none. It stays so even if they get the right back.
- An entitlement can have 50,000 grants in force, among all of its grantors, so that one change can always revoke them. A grant to a group counts as one.
- A manager has no quota of grants or of previews. One can use up an entitlement's 50,000 grants, which revoking frees, or the server's memory, which only a restart with more does.

### Conflicts
- A group with no people in it may have conflicting grants. Adding a person to it is then refused.
- A refusal for a conflict shows one pair of duties for each of the first 20 people by name. The refused grant is among the paths, under an id that's never saved.
- So a manager who offers a duty to a group learns how many of its people hold a rival one, and the grants and groups of 20 of them. Nothing is saved, so an auditor can't see that they asked.

### Questions about access
- Someone held an entitlement on a date if they did at any moment of that day in UTC.
- An answer about the past shows each grant's end as it stood then, and a path never shows `replaced_by`. A question about the future is refused.
- A refusal, or a person's list of access, shows the 10 longest-lasting grants of each entitlement, and says how many there are. An auditor's "why" has them all.
- A path shows one shortest way through the groups, and "why" shows one chain for each grant, even if there are others. For a past moment, they're the same ones each time.
- People and entitlements aren't part of the history. A question about a name gets 404 until it's added, and from then on is answered for earlier moments too.
- Looking up or listing grants waits for changes as a question about access does, and a change to access that comes in meanwhile goes after it. The directory's lists and `/healthz` don't wait.
- The service's time never goes back past its latest change, or a moment that it has answered about.

### Handovers and leavings
- A grant that the person made to the successor is replaced like any other, if the successor has the right without it. The successor then holds it by their own grant.
- A replacement's `expires_at` is the end that it was given, after any trimming, and it starts with no cuts.
- A grant that's ended and not replaced has the status `lost_source`, even if it was made to the leaver, or its grantor could still make it.
- The answer's `groups` are those that the person was directly in, and `ownerless` is drawn from its `ownerships`. Its lists of grants are oldest first.
- A leaver keeps their name and their `is_auditor`. `left_at` is left out for everyone else.
- A leaver's request that was waiting for their leaving to be saved gets 401.

### Previews
- A preview saves nothing, so it works on a full disk, where the real call may not.
- An owner's preview names the people in a group who would lose the entitlement, though only an auditor can list its members.
- A grantor who isn't shown the losses still gets the ids, and so learns which grants depend on theirs without revoking any.

### Memory
- The memory that's kept for revocations counts the shortenings of every entitlement together, so those of one can get a grant or a shortening refused in another.
- A request that adds nothing, such as a membership that's in force already, isn't refused for memory. Any other refusal of an addition to the directory comes before its 507.
