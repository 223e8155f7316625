#!/usr/bin/env python3
"""Asks why someone held access on a day when thousands of their groups changed."""
from service import ADMIN, add_group, call, call_many, call_within, join, small_company, start

GROUPS = [f"g{number}" for number in range(10_000)]


def why(person):
    """Asks about the day of the latest change, and returns the ids in each reason's chain."""
    day = call(ADMIN, "GET", "/people/olga/access", None, 200)["at"][:10]
    answer = call_within(3, ADMIN, "GET", f"/people/{person}/why/pay?on={day}", None, 200)
    assert answer["held"]
    return [[hop["grant"] for hop in reason["chain"]] for reason in answer["reasons"]]


server = start()
try:
    tokens, (a, _, _) = small_company()
    call_many([add_group(name) for name in ["all"] + GROUPS])
    call(*join("ann", "all"))
    call_many([join("all", name) for name in GROUPS])
    assert why("ann") == [[a]]
finally:
    server.kill()
