#!/usr/bin/env python3
"""Lets a manager make grants until there's no room for more, and then takes their access away."""
import sys
from api import add_entitlement, delegable_grant, remove_member, remove_owner, revoke, year
from service import LONGEST, PLENTY, Server, add_group_of, call, call_until_full, hire, padded

MEMORY_MB = int(sys.argv[1]) if len(sys.argv) > 1 else 96


def check(way, name_size):
    """Ann delegates each entitlement through a group of its own, and then loses it in this way."""
    olga, ann, bo = names = [padded(name, name_size) for name in ["olga", "ann", "bo"]]
    owner, manager, _ = hire(names)
    sources = {}
    for number in range(MEMORY_MB // 8):
        duty = padded(f"duty{number}", name_size)
        call(add_entitlement(duty, [olga]))
        add_group_of([ann], duty)
        sources[duty] = call(delegable_grant(owner, duty, duty))["id"]
        if way.startswith("shorten"):
            call(delegable_grant(owner, duty, ann, until=year(9000)))

    made = {duty: len(call_until_full([delegable_grant(manager, duty, bo)] * PLENTY)) for duty in sources}
    print(f"{way}, with names of {name_size}: {sum(made.values())} grants")
    assert made[duty] < PLENTY, "memory never filled"
    assert sum(made.values()) >= 75 * MEMORY_MB, "grants were refused far too soon"

    for duty, source in sources.items():
        revocation, removal = revoke(owner, source), remove_member(ann, duty)
        request, ended, shortened = {
            "revoke": (revocation, made[duty] + 1, 0),
            "shorten": (revocation, 1, made[duty]),
            "shorten by a removal": (removal, 0, made[duty]),
            "remove": (removal, made[duty], 0),
            "disown": (remove_owner(olga, duty), made[duty] + 1, 0),
        }[way]
        preview = call(revocation.previewed()) if request == revocation else None
        fallout = call(request)
        assert preview is None or fallout.items() <= preview.items()
        assert (len(fallout["ended"]), len(fallout["shortened"])) == (ended, shortened)

    if way.startswith("shorten"):
        for duty in sources:
            fallout = call(remove_owner(olga, duty))
            assert len(fallout["ended"]) > made[duty]


# The longest names make each grant, and the record of why it ended, as large as they can be.
ways = ["revoke", "shorten", "shorten by a removal", "remove", "disown"]
cases = [("revoke", 0)] + [(way, LONGEST) for way in ways]
for way, name_size in cases:
    with Server(MEMORY_MB):
        check(way, name_size)
