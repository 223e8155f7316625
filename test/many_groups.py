#!/usr/bin/env python3
"""Takes access away from managers who are each in many groups, once their grants fill the memory."""
from itertools import cycle
from api import add_group, join, record_leaving, remove_member, revoke
from directories import hire_managers
from service import Server, call, call_many, call_until_full, small_company

MANAGERS = [f"m{number}" for number in range(3_000)]
NEXT_MANAGERS = MANAGERS[1:] + MANAGERS[:1]
GROUPS = [f"g{number}" for number in range(1_000)]
MEMBERSHIPS = [join(name, GROUPS[(at + 7 * step) % len(GROUPS)])
               for at, name in enumerate(MANAGERS) for step in range(100)]

with Server(96) as server:
    tokens, (a, b, c) = small_company()
    one_round = hire_managers(MANAGERS, NEXT_MANAGERS)
    call_many([add_group(name) for name in GROUPS])
    call_many(MEMBERSHIPS)
    made = [each["id"] for each in call_until_full(cycle(one_round))]
    print(len(made), "grants")
    assert len(made) >= 3_000

    assert call(revoke(tokens["olga"], b))["ended"] == [b, c]
    call(remove_member("sam", "managers"))
    call(record_leaving("ann"))
    server.restart()
    revocation = revoke(tokens["olga"], a)
    for request in [revocation.previewed(), revocation]:
        assert sorted(call(request)["ended"]) == sorted([a] + made)

# This time the memberships come after the grants.
with Server(96):
    tokens, (a, _, _) = small_company()
    one_round = hire_managers(MANAGERS, NEXT_MANAGERS)
    call_many([add_group(name) for name in GROUPS])
    call_many(one_round)
    print(len(call_until_full(MEMBERSHIPS)), "memberships")
    assert len(call(revoke(tokens["olga"], a))["ended"]) == 3_003
