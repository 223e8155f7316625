#!/usr/bin/env python3
"""Previews the departure of someone who has granted thousands of entitlements to a large group."""
from service import (ADMIN, Server, add_entitlement, add_group, add_person, call, call_many,
                     call_within, grant, join, year)

PEOPLE = [f"p{number:05}" for number in range(50_000)]
DUTIES = [f"e{number:04}" for number in range(4_000)]


def preview(route, person, **body):
    return call_within(3, server, ADMIN, "POST", f"/people/{person}/{route}", {"preview": True, **body}, 200)


def check(found, people_affected, person, duties, until):
    assert found["people_affected"] == people_affected, found["people_affected"]
    assert [(loss["person"], loss["entitlement"], loss["until"] and loss["until"][:4])
            for loss in found["losses"]] == [(person, duty, until) for duty in duties[:200]]


def hire(name):
    return call(*add_person(name))["token"]


def add_team(name, members):
    call_many([add_group(name)])
    call_many([join(member, name) for member in members])


def owning(person, method, status):
    """An owner's grants are the quickest to make, since they need no search for a source."""
    call_many([(ADMIN, method, f"/entitlements/{duty}/owners/{person}", None, status) for duty in DUTIES])


with Server() as server:
    olga, ann, _ = map(hire, ["olga", "ann", "sam"])
    call_many([add_person(name) for name in PEOPLE] + [add_entitlement(duty, ["olga"]) for duty in DUTIES])
    add_team("all", PEOPLE)
    to_all = call_many([grant(olga, duty, "all") for duty in DUTIES])

    found = preview("leave", "olga")
    assert len(found["ended"]) == 4_000
    check(found, 50_000, "p00000", DUTIES, None)
    check(preview("handover", "olga", successor="sam"), 0, None, [], None)

    # Ann grants them all instead, each until a different moment, and Sam's right ends before hers.
    call_many([(olga, "POST", f"/grants/{each['id']}/revoke", None, 200) for each in to_all])
    call_many([grant(olga, duty, to, until=year(until)) for duty in DUTIES
               for to, until in [("ann", 9999), ("sam", 4000)]])
    owning("ann", "PUT", 204)
    call_many([grant(ann, duty, "all", until=year(5000 + at)) for at, duty in enumerate(DUTIES)])
    owning("ann", "DELETE", 200)
    check(preview("handover", "ann", successor="sam"), 50_000, "p00000", DUTIES, "4000")

    # People differ, since each is in a team that has other grants, and many have one of their own.
    teams = [f"team{number}" for number in range(1_000)]
    for at, team in enumerate(teams):
        add_team(team, PEOPLE[at::len(teams)])
    owning("ann", "PUT", 204)
    call_many([grant(ann, DUTIES[at % len(DUTIES)], name) for at, name in enumerate(PEOPLE[::3])])
    call_many([grant(olga, duty, teams[1 + at % 999]) for at, duty in enumerate(DUTIES)])
    check(preview("leave", "ann"), 50_000, "p00000", DUTIES, None)

    # Everyone but the first team keeps it all through other groups.
    add_team("most", teams[1:])
    call_many([grant(olga, duty, "most") for duty in DUTIES])
    check(preview("leave", "ann"), 50, "p00000", DUTIES, None)
