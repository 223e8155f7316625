#!/usr/bin/env python3
"""Fills the memory with directories of many shapes, and then has an owner end every grant.

Each shape gives batches of requests for as long as it's asked. Its names are tried at their
shortest, which makes the most rows, and at their longest, which makes the largest.
"""
import sys
from itertools import count, cycle
from service import (ADMIN, add_group, add_person, call, call_many, call_until_full, empty_server,
                     join, plain_grant, small_company)

MEMORY_MB = int(sys.argv[1]) if len(sys.argv) > 1 else 32
BATCH = 10 * MEMORY_MB


def names(kind, name_size):
    """Gives batches of new names."""
    for first in count(0, BATCH):
        yield [f"{kind}{number:x}".ljust(name_size, "-") for number in range(first, first + BATCH)]


def managers_in_many_groups(managers, name_size):
    for groups in names("g", name_size):
        for group in groups:
            yield [add_group(group)]
            yield [join(name, group) for name in managers]


def managers_in_many_groups_that_may_delegate(managers, name_size):
    for groups in names("g", name_size):
        for group in groups:
            yield [add_group(group)]
            yield [join(name, group) for name in managers] + [join(group, "managers")]


def one_manager_in_every_group(managers, name_size):
    for groups in names("g", name_size):
        yield [add_group(group) for group in groups]
        yield [join(managers[0], group) for group in groups]


def one_manager_in_every_group_that_may_delegate(managers, name_size):
    for groups in names("g", name_size):
        yield [add_group(group) for group in groups]
        yield [join(managers[0], group) for group in groups] + [join(group, "managers") for group in groups]


def groups_inside_groups(managers, name_size):
    inner = managers
    for groups in names("g", name_size):
        yield [add_group(group) for group in groups]
        yield [join(member, group) for member, group in zip(inner, groups)]
        inner = groups


def many_owners(managers, name_size):
    for people in names("p", name_size):
        yield [add_person(name) for name in people]
        yield [(ADMIN, "PUT", f"/entitlements/pay/owners/{name}", None, 204) for name in people]


def a_manager_who_keeps_changing_groups(managers, name_size):
    groups = next(names("g", name_size))
    yield [add_group(group) for group in groups]
    while True:
        yield [join(managers[0], group) for group in groups]
        yield [(ADMIN, "DELETE", f"/groups/{group}/members/{managers[0]}", None, 200) for group in groups]


def check(shape, name_size):
    tokens, (a, b, c) = small_company()
    managers = next(names("m", name_size))
    hired = call_many([add_person(name) for name in managers])
    call_many([join(name, "managers") for name in managers])
    one_round = [plain_grant(each["token"], "pay", to) for each, to in zip(hired, reversed(managers))]
    made, rows = len(call_many(one_round)), 0

    # The directory grows for as long as a grant is still accepted.
    for batch, request in zip(shape(managers, name_size), cycle(one_round)):
        rows += len(call_until_full(batch))
        if not call_until_full([request], callers=1):
            break
        made += 1
    print(f"{shape.__name__}, with names of {name_size}: {rows} changes and {made} grants")

    assert call(tokens["olga"], "POST", f"/grants/{b}/revoke", None, 200)["ended"] == [b, c]
    assert len(call(tokens["olga"], "POST", f"/grants/{a}/revoke", None, 200)["ended"]) == made + 1


for shape in [managers_in_many_groups, managers_in_many_groups_that_may_delegate,
              one_manager_in_every_group, one_manager_in_every_group_that_may_delegate,
              groups_inside_groups, many_owners, a_manager_who_keeps_changing_groups]:
    for name_size in [0, 64]:
        with empty_server(MEMORY_MB):
            check(shape, name_size)
