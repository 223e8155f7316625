#!/usr/bin/env python3
"""Has an administrator add people to a server that's full of grants, and then ends the grants."""
from itertools import repeat
from api import add_group, add_person, grant, join, revoke
from service import COMPANY_END, Server, call, call_until_full, holdings, small_company

with Server(96):
    tokens, (a, _, _) = small_company()
    call(add_group("all"))
    made = len(call_until_full(repeat(grant(tokens["ann"], "pay", "cy", COMPANY_END))))
    assert made >= 8_000

    people = 0
    while people < 240_000:
        names = [f"p{number}" for number in range(people, people + 1_000)]
        if len(call_until_full(map(add_person, names))) < 1_000:
            break
        if len(call_until_full(join(name, "all") for name in names)) < 1_000:
            break
        people += 1_000
    print(f"{made} grants, and then {people} people")
    assert people >= 1_000

    assert len(call(revoke(tokens["olga"], a))["ended"]) == made + 3
    assert holdings(tokens["cy"]) == []
