# Notes

## Open questions about the spec
Each has the answer that the program gives today.

1. **Who is a manager?** Whoever owns an entitlement, or holds it with the right to delegate. There is no separate role.
2. **Does an owner hold the entitlement?** No. An owner may grant it, so one person can own two conflicting duties. An owner may also grant it to themselves, which is checked and recorded like any other grant.
3. **What happens to an owner's grants when they stop being an owner?** The ownership was their source, so they end, unless that person also holds the entitlement with the right to delegate.
4. **Does independent support have to be older than the grant it supports?** No. Any source that the grantor has at the moment of the revocation counts.
5. **Who changes groups?** Administrators alone.
6. **May a group with no people in it have conflicting grants?** Yes, since nobody holds them. Adding a person to it is refused.
7. **What does "held it on a past date" mean?** At any moment of that day in UTC. An auditor can also ask about one exact moment.

## Rules that must always hold
1. Nobody holds two conflicting duties, by any path. A change that would cause it is refused, and shows the paths.
2. Nobody hands out access that they have no right to hand out, or for longer than they have that right.
3. When a source goes, everything that depended solely on it goes too, even if people delegated to each other in a circle.
4. Access that has independent support stays.
5. The past never changes: an auditor gets the same answer about it whenever they ask.
6. An employee can't look up anyone else's access, or do an administrator's work.
7. A change that was acknowledged survives a crash, and no change is ever half made.
