#!/usr/bin/env python3
"""Previews the departure of someone who has granted thousands of entitlements to a large group."""
from api import (add_entitlement, add_owner, add_person, delegable_grant, hand_over, record_leaving,
                 remove_owner, revoke, year)
from service import Server, add_group_of, call_many, call_within, hire

PEOPLE = [f"p{number:05}" for number in range(50_000)]
DUTIES = [f"e{number:04}" for number in range(4_000)]


def preview(request):
    return call_within(3, server, request.previewed())


def check(found, people_affected, person, duties, until):
    assert found["people_affected"] == people_affected, found["people_affected"]
    assert [(loss["person"], loss["entitlement"], loss["until"] and loss["until"][:4])
            for loss in found["losses"]] == [(person, duty, until) for duty in duties[:200]]


def for_each_duty(make_request, person):
    call_many([make_request(person, duty) for duty in DUTIES])


with Server() as server:
    olga, ann, _ = hire(["olga", "ann", "sam"])
    call_many([add_person(name) for name in PEOPLE] + [add_entitlement(duty, ["olga"]) for duty in DUTIES])
    add_group_of(PEOPLE, "all")
    to_all = call_many([delegable_grant(olga, duty, "all") for duty in DUTIES])

    found = preview(record_leaving("olga"))
    assert len(found["ended"]) == 4_000
    check(found, 50_000, "p00000", DUTIES, None)
    check(preview(hand_over("olga", "sam")), 0, None, [], None)

    # Ann grants them all instead, each until a different moment, and Sam's right ends before hers.
    call_many([revoke(olga, each["id"]) for each in to_all])
    call_many([delegable_grant(olga, duty, to, until=year(until)) for duty in DUTIES
               for to, until in [("ann", 9999), ("sam", 4000)]])

    # An owner's grants are the quickest to make, since they need no search for a source.
    for_each_duty(add_owner, "ann")
    call_many([delegable_grant(ann, duty, "all", until=year(5000 + at)) for at, duty in enumerate(DUTIES)])
    for_each_duty(remove_owner, "ann")
    check(preview(hand_over("ann", "sam")), 50_000, "p00000", DUTIES, "4000")

    # People differ, since each is in a group that has other grants, and many have one of their own.
    groups = [f"group{number}" for number in range(1_000)]
    for at, group in enumerate(groups):
        add_group_of(PEOPLE[at::len(groups)], group)
    for_each_duty(add_owner, "ann")
    call_many([delegable_grant(ann, DUTIES[at % len(DUTIES)], name) for at, name in enumerate(PEOPLE[::3])])
    call_many([delegable_grant(olga, duty, groups[1 + at % 999]) for at, duty in enumerate(DUTIES)])
    check(preview(record_leaving("ann")), 50_000, "p00000", DUTIES, None)

    # Everyone but the first group keeps it all through one more.
    add_group_of(groups[1:], "most")
    call_many([delegable_grant(olga, duty, "most") for duty in DUTIES])
    check(preview(record_leaving("ann")), 50, "p00000", DUTIES, None)
