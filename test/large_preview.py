#!/usr/bin/env python3
"""Previews revoking the most grants that one entitlement may have, and then revokes them."""
from service import ADMIN, MAX_GRANTS, Server, call, call_many, grant, join

PEOPLE = 1_000

with Server(512):
    olga, ann, bo, _, _ = [call(ADMIN, "POST", "/people", {"name": name}, 201)["token"]
                           for name in ["olga", "ann", "bo", "cy", "sam"]]
    names = [f"p{number}" for number in range(PEOPLE)]
    call_many([(ADMIN, "POST", "/people", {"name": name}, 201) for name in names])
    call(ADMIN, "POST", "/entitlements", {"name": "pay", "owners": ["olga"]}, 201)
    call(ADMIN, "POST", "/groups", {"name": "managers"}, 201)
    call_many([join("ann", "managers"), join("sam", "managers")])
    made = [call(*grant(token, "pay", to, until=f"{year}-01-01T00:00:00Z"))
            for token, to, year in [(olga, "managers", 9040), (ann, "bo", 9039), (bo, "cy", 9038)]]
    made += call_many([grant(ann, "pay", names[at % PEOPLE], until="9039-01-01T00:00:00Z")
                      for at in range(MAX_GRANTS - 3)])

    revoke = ADMIN, "POST", f"/grants/{made[0]['id']}/revoke"
    preview = call(*revoke, {"preview": True}, 200)
    assert sorted(preview["ended"]) == sorted(each["id"] for each in made)
    assert preview["people_affected"] == PEOPLE + 4
    assert preview["losses"] == [{"person": name, "entitlement": "pay", "until": None}
                                 for name in sorted(names + ["ann", "bo", "cy", "sam"])[:200]]
    assert call(*revoke, None, 200) == {"ended": preview["ended"], "shortened": []}
