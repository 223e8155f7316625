#!/usr/bin/env python3
"""Previews the departure of someone who has granted thousands of entitlements to a large group."""
from service import (ADMIN, add_entitlement, add_group, add_person, call, call_many, call_within,
                     grant, join, start)

PEOPLE = [f"p{number:05}" for number in range(50_000)]
DUTIES = [f"e{number:04}" for number in range(4_000)]


def preview(route, person, **body):
    return call_within(3, ADMIN, "POST", f"/people/{person}/{route}", {"preview": True, **body}, 200)


server = start()
try:
    olga = call(*add_person("olga"))["token"]
    call_many([add_person(name) for name in PEOPLE] + [add_group("all")])
    call_many([join(name, "all") for name in PEOPLE] + [add_entitlement(duty, ["olga"]) for duty in DUTIES])
    call_many([grant(olga, duty, "all") for duty in DUTIES])

    found = preview("leave", "olga")
    assert (len(found["ended"]), found["people_affected"]) == (4_000, 50_000)
    assert found["losses"] == [{"person": "p00000", "entitlement": duty, "until": None}
                               for duty in DUTIES[:200]]
finally:
    server.kill()
