#!/usr/bin/env python3
"""Asks why someone held access on a day when thousands of their groups changed."""
from api import ADMIN, add_group, add_person, delegable_grant, get, join, remove_member
from service import Server, call, call_many, call_within, connect, send, small_company

GROUPS = [f"g{number}" for number in range(10_000)]


def why(person, limit=50):
    """Asks about the day of the latest change, and returns the ids in each reason's chain."""
    day = call(get(ADMIN, "/people/olga/access"))["at"][:10]
    answer = call_within(3, server, get(ADMIN, f"/people/{person}/why/pay?on={day}&limit={limit}"))
    assert answer["held"]
    return [[hop["grant"] for hop in reason["chain"]] for reason in answer["reasons"]]


with Server() as server:
    tokens, (a, _, _) = small_company()
    call_many([add_group(name) for name in ["all"] + GROUPS])
    call(join("ann", "all"))
    call_many([join("all", name) for name in GROUPS])
    assert why("ann") == [[a]]

    # Sam goes in and out of all those groups at once.
    connection = connect()
    for _ in range(100):
        send(join("sam", "all"), connection)
        send(remove_member("sam", "all"), connection)
    assert why("sam") == [[a]]

    # Di joins each of them herself, after each has been given a grant.
    call(add_person("di"))
    made = call_many([delegable_grant(tokens["olga"], "pay", name) for name in GROUPS])
    ids = sorted(each["id"] for each in made)
    call_many([join("di", name) for name in GROUPS])
    assert why("di", limit=200) == [[id] for id in ids[:200]]

    # Ed's groups are each inside the next, and only the last has a grant.
    call(add_person("ed"))
    levels = [f"level{number}" for number in range(10_000)]
    call_many([add_group(name) for name in levels])
    connection = connect()
    for member, group in zip(["ed"] + levels, levels):
        send(join(member, group), connection)
    outermost = call(delegable_grant(tokens["olga"], "pay", levels[-1]))["id"]
    assert why("ed") == [[outermost]]
