#!/usr/bin/env python3
"""Takes access away from managers who are each in many groups, once their grants fill the memory."""
from itertools import cycle
from service import (ADMIN, Server, add_group, add_person, call, call_many, call_until_full, join,
                     plain_grant, small_company)

MANAGERS = [f"m{number}" for number in range(3_000)]
GROUPS = [f"g{number}" for number in range(1_000)]
MEMBERSHIPS = [join(name, GROUPS[(at + 7 * step) % len(GROUPS)])
               for at, name in enumerate(MANAGERS) for step in range(100)]


def hire_managers():
    """Returns a grant from each of them to the next."""
    hired = call_many([add_person(name) for name in MANAGERS])
    call_many([join(name, "managers") for name in MANAGERS] + [add_group(name) for name in GROUPS])
    return [plain_grant(each["token"], "pay", to) for each, to in zip(hired, MANAGERS[1:] + MANAGERS[:1])]


with Server(96) as server:
    tokens, (a, b, c) = small_company()
    one_round = hire_managers()
    call_many(MEMBERSHIPS)
    made = [each["id"] for each in call_until_full(cycle(one_round))]
    print(len(made), "grants")
    assert len(made) >= 3_000

    assert call(tokens["olga"], "POST", f"/grants/{b}/revoke", None, 200)["ended"] == [b, c]
    call(ADMIN, "DELETE", "/groups/managers/members/sam", None, 200)
    call(ADMIN, "POST", "/people/ann/leave", None, 200)
    server.restart()
    for body in [{"preview": True}, None]:
        fallout = call(tokens["olga"], "POST", f"/grants/{a}/revoke", body, 200)
        assert sorted(fallout["ended"]) == sorted([a] + made)

# This time the memberships come after the grants.
with Server(96):
    tokens, (a, _, _) = small_company()
    call_many(hire_managers())
    print(len(call_until_full(MEMBERSHIPS)), "memberships")
    assert len(call(tokens["olga"], "POST", f"/grants/{a}/revoke", None, 200)["ended"]) == 3_003
