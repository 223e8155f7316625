#!/usr/bin/env python3
"""Lets a manager make grants until there's no room for more, and then takes their access away."""
import sys
from service import ADMIN, PLENTY, Server, call, call_until_full, grant

MEMORY_MB = int(sys.argv[1]) if len(sys.argv) > 1 else 96


def check(way, name_size):
    """Ann delegates each entitlement through a group of its own, and then loses it in this way."""
    olga, ann, bo = names = [name.ljust(name_size, "-") for name in ["olga", "ann", "bo"]]
    owner, manager, _ = [call(ADMIN, "POST", "/people", {"name": name}, 201)["token"]
                         for name in names]
    sources = {}
    for number in range(MEMORY_MB // 8):
        duty = f"duty{number}".ljust(name_size, "-")
        call(ADMIN, "POST", "/entitlements", {"name": duty, "owners": [olga]}, 201)
        call(ADMIN, "POST", "/groups", {"name": duty}, 201)
        call(ADMIN, "PUT", f"/groups/{duty}/members/{ann}", None, 204)
        sources[duty] = call(*grant(owner, duty, duty))["id"]
        if way.startswith("shorten"):
            call(*grant(owner, duty, ann, until="9000-01-01T00:00:00Z"))

    made = {duty: len(call_until_full([grant(manager, duty, bo)] * PLENTY)) for duty in sources}
    print(f"{way}, with names of {name_size}: {sum(made.values())} grants")
    assert made[duty] < PLENTY, "memory never filled"
    assert sum(made.values()) >= 75 * MEMORY_MB, "grants were refused far too soon"

    for duty, source in sources.items():
        revoke = owner, "POST", f"/grants/{source}/revoke"
        leave = ADMIN, "DELETE", f"/groups/{duty}/members/{ann}"
        request, ended, shortened = {
            "revoke": (revoke, made[duty] + 1, 0),
            "shorten": (revoke, 1, made[duty]),
            "shorten by leaving": (leave, 0, made[duty]),
            "leave": (leave, made[duty], 0),
            "disown": ((ADMIN, "DELETE", f"/entitlements/{duty}/owners/{olga}"), made[duty] + 1, 0),
        }[way]
        preview = call(*revoke, {"preview": True}, 200) if request == revoke else None
        fallout = call(*request, None, 200)
        assert preview is None or fallout.items() <= preview.items()
        assert (len(fallout["ended"]), len(fallout["shortened"])) == (ended, shortened)

    if way.startswith("shorten"):
        for duty in sources:
            fallout = call(ADMIN, "DELETE", f"/entitlements/{duty}/owners/{olga}", None, 200)
            assert len(fallout["ended"]) > made[duty]


# The longest names make each grant, and the record of why it ended, as large as they can be.
ways = ["revoke", "shorten", "shorten by leaving", "leave", "disown"]
cases = [("revoke", 0)] + [(way, 64) for way in ways]
for way, name_size in cases:
    with Server(MEMORY_MB):
        check(way, name_size)
