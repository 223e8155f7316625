#!/usr/bin/env python3
"""Fills the memory with grants, adds each kind of directory until it's refused, and ends the grants."""
import sys
from itertools import count, cycle, islice
from api import (ADMIN, Request, add_entitlement, add_group, add_owner, add_person, get, hand_over,
                 join, record_leaving, remove_member, remove_owner, replace_token, revoke, separate)
from directories import OTHERS, SEARCHED, do_everyday_work, grow, hire_batch_of_managers
from service import LONGEST, PLENTY, Server, call, call_until_full, small_company

MEMORY_MB = int(sys.argv[1]) if len(sys.argv) > 1 else 64


def fill_with_grants(name_size):
    managers, one_round = hire_batch_of_managers(name_size)
    return managers, len(call_until_full(islice(cycle(one_round), PLENTY)))


for shape in SEARCHED + OTHERS:
    with Server(MEMORY_MB):
        tokens, (a, _, _) = small_company()
        managers, made = fill_with_grants(LONGEST)
        do_everyday_work()
        grow(shape, managers, LONGEST)
        assert len(call(revoke(tokens["olga"], a))["ended"]) == made + 3


def listed():
    paths = ["/people", "/groups", "/groups/spare/members", "/entitlements", "/conflicts"]
    return [call(get(ADMIN, path)) for path in paths]


# Only what would add to the directory is refused.
with Server(MEMORY_MB) as server:
    tokens, (a, _, _) = small_company()
    for request in [add_group("spare"), join("bo", "spare"), add_entitlement("audit", []),
                    add_entitlement("order", ["sam", "bo"]), separate("audit", "order")]:
        call(request)
    _, made = fill_with_grants(0)
    call_until_full(add_person(f"p{number}") for number in count())

    # The memory in use wavers, so take it well past the limit, with what's never refused.
    call_until_full([replace_token("cy")] * 200 * MEMORY_MB, is_keyed=True)
    before = listed()
    for request in [
        add_person("di"), add_group("team"), join("cy", "spare"), add_entitlement("read", []),
        add_owner("cy", "audit"),
        separate("audit", "pay"),
        hand_over("sam", "cy"),
        record_leaving("sam", successor="cy").previewed(),
    ]:
        assert call(request.expecting(507))["error"] == "memory"
    assert listed() == before

    for request in [
        join("bo", "spare"), add_person("bo").expecting(409), join("nobody", "spare").expecting(404),
        Request(ADMIN, "PUT", "/people/cy/role", {"is_auditor": True}),
        replace_token("cy"),
        Request(ADMIN, "DELETE", "/people/cy/token", status=204),
        remove_member("bo", "spare"),
        remove_owner("bo", "order"),
        Request(ADMIN, "DELETE", "/conflicts/audit/order", status=204),
        record_leaving("sam"),
    ]:
        call(request)

    # Nothing is kept for grants that have ended, so the directory can then use that memory.
    server.restart()
    assert len(call(revoke(ADMIN, a))["ended"]) == made + 3
    do_everyday_work()
