#!/usr/bin/env python3
"""Fills the memory with grants, adds each kind of directory until it's refused, and ends the grants."""
import sys
from itertools import count, cycle, islice
from directories import OTHERS, SEARCHED, do_everyday_work, grow, hire_managers
from service import (ADMIN, PLENTY, Server, add_entitlement, add_group, add_person, call,
                     call_until_full, join, small_company)

MEMORY_MB = int(sys.argv[1]) if len(sys.argv) > 1 else 64


def fill_with_grants(name_size):
    managers, one_round = hire_managers(name_size)
    return managers, len(call_until_full(islice(cycle(one_round), PLENTY)))


for shape in SEARCHED + OTHERS:
    with Server(MEMORY_MB):
        tokens, (a, _, _) = small_company()
        managers, made = fill_with_grants(64)
        do_everyday_work()
        grow(shape, managers, 64)
        assert len(call(tokens["olga"], "POST", f"/grants/{a}/revoke", None, 200)["ended"]) == made + 3


def listed():
    paths = ["/people", "/groups", "/groups/spare/members", "/entitlements", "/conflicts"]
    return [call(ADMIN, "GET", path, None, 200) for path in paths]


# Only what would add to the directory is refused.
with Server(MEMORY_MB) as server:
    tokens, (a, _, _) = small_company()
    for request in [add_group("spare"), join("bo", "spare"), add_entitlement("audit", []),
                    add_entitlement("order", ["sam", "bo"]),
                    (ADMIN, "PUT", "/conflicts/audit/order", None, 204)]:
        call(*request)
    _, made = fill_with_grants(0)
    call_until_full(add_person(f"p{number}") for number in count())

    # The memory in use wavers, so take it well past the limit, with what's never refused.
    call_until_full(islice(cycle([(ADMIN, "POST", "/people/cy/token", None, 201)]), 200 * MEMORY_MB),
                    is_keyed=True)
    before = listed()
    for request in [
        add_person("di"), add_group("team"), join("cy", "spare"), add_entitlement("read", []),
        (ADMIN, "PUT", "/entitlements/audit/owners/cy", None, 204),
        (ADMIN, "PUT", "/conflicts/audit/pay", None, 204),
        (ADMIN, "POST", "/people/sam/handover", {"successor": "cy"}, 200),
        (ADMIN, "POST", "/people/sam/leave", {"successor": "cy", "preview": True}, 200),
    ]:
        assert call(*request[:-1], 507)["error"] == "memory"
    assert listed() == before

    for request in [
        join("bo", "spare"), (*add_person("bo")[:-1], 409), join("nobody", "spare", 404),
        (ADMIN, "PUT", "/people/cy/role", {"is_auditor": True}, 200),
        (ADMIN, "POST", "/people/cy/token", None, 201),
        (ADMIN, "DELETE", "/people/cy/token", None, 204),
        (ADMIN, "DELETE", "/groups/spare/members/bo", None, 200),
        (ADMIN, "DELETE", "/entitlements/order/owners/bo", None, 200),
        (ADMIN, "DELETE", "/conflicts/audit/order", None, 204),
        (ADMIN, "POST", "/people/sam/leave", None, 200),
    ]:
        call(*request)

    # Nothing is kept for grants that have ended, so the directory can then use that memory.
    server.restart()
    assert len(call(ADMIN, "POST", f"/grants/{a}/revoke", None, 200)["ended"]) == made + 3
    do_everyday_work()
