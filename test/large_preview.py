#!/usr/bin/env python3
"""Previews revoking the most grants that one entitlement may have, and then revokes them."""
from api import ADMIN, MAX_GRANTS, delegable_grant, revoke, year
from service import Server, call, call_many, hire, small_company

PEOPLE = 1_000

with Server(512):
    tokens, made = small_company()
    names = [f"p{number}" for number in range(PEOPLE)]
    hire(names)
    others = [delegable_grant(tokens["ann"], "pay", names[at % PEOPLE], until=year(9039))
              for at in range(MAX_GRANTS - len(made))]
    made += [each["id"] for each in call_many(others)]

    revocation = revoke(ADMIN, made[0])
    preview = call(revocation.previewed())
    assert sorted(preview["ended"]) == sorted(made)
    assert preview["people_affected"] == PEOPLE + 4
    assert preview["losses"] == [{"person": name, "entitlement": "pay", "until": None}
                                 for name in sorted(names + ["ann", "bo", "cy", "sam"])[:200]]
    assert call(revocation) == {"ended": preview["ended"], "shortened": []}
