#!/usr/bin/env python3
"""Runs the built server for a large company, with the most grants that one entitlement may have."""
from service import ADMIN, MAX_GRANTS, Server, call, call_many, connect, grant, join, send

PEOPLE, CHAIN, NESTING = 10_000, 1_000, 200

with Server() as server:
    names = [f"p{number}" for number in range(PEOPLE)]
    hired = call_many([(ADMIN, "POST", "/people", {"name": name}, 201) for name in names])
    tokens = [reply["token"] for reply in hired]
    owner = call(ADMIN, "POST", "/people", {"name": "olga"}, 201)["token"]
    for duty in ["pay", "order", "audit", "read"]:
        call(ADMIN, "POST", "/entitlements", {"name": duty, "owners": ["olga"]}, 201)
    call(ADMIN, "PUT", "/conflicts/pay/order", None, 204)
    call(ADMIN, "PUT", "/conflicts/read/audit", None, 204)

    # On a real clock, a revocation often comes in the same millisecond as the answer before it.
    connection = connect()
    for _ in range(200):
        held = send(connection, *grant(owner, "read", "olga"))["id"]
        answer = send(connection, ADMIN, "GET", "/people/olga/access", None, 200)
        send(connection, owner, "POST", f"/grants/{held}/revoke", None, 200)
        again = send(connection, ADMIN, "GET", f"/people/olga/access?at={answer['at']}", None, 200)
        assert answer["holds"] and again == answer, (answer, again)

    # Everyone is in "staff", which is at the bottom of a deep stack of groups.
    levels = ["staff"] + [f"level{number}" for number in range(NESTING)]
    call_many([(ADMIN, "POST", "/groups", {"name": name}, 201) for name in levels])
    call_many([join(name, "staff") for name in names])

    # One long circle of delegation, and then as many other grants as are allowed.
    root = call(*grant(owner, "pay", names[0]))["id"]
    call_many([grant(tokens[at], "pay", names[(at + 1) % CHAIN]) for at in range(CHAIN)], callers=1)
    others = range(MAX_GRANTS - CHAIN - 1)
    call_many([grant(tokens[at % CHAIN], "pay", names[at % PEOPLE]) for at in others])
    assert call(*grant(owner, "pay", names[0], 409))["error"] == "too_many_grants"
    call_many([join(inner, outer) for inner, outer in zip(levels, levels[1:])], callers=1)

    to_everyone = call(*grant(owner, "read", levels[-1]))["id"]
    assert call(*grant(owner, "order", levels[-1], 409))["people_affected"] == PEOPLE
    assert call(ADMIN, "PUT", "/conflicts/pay/read", None, 409)["people_affected"] == PEOPLE
    own = call(tokens[-1], "GET", "/me/access", None, 200)
    assert len(own["holds"][1]["paths"][0]["through"]) == NESTING + 1
    why = f"/people/{names[CHAIN - 1]}/why/pay"
    assert len(call(ADMIN, "GET", why, None, 200)["reasons"][0]["chain"]) == CHAIN
    before = own["at"]

    call(ADMIN, "POST", "/groups", {"name": "auditors"}, 201)
    call(*grant(owner, "audit", "auditors"))
    assert call(*join("staff", "auditors", 409))["people_affected"] == PEOPLE
    call(*join("staff", "level1"))
    assert call(ADMIN, "DELETE", "/groups/level1/members/staff", None, 200)["ended"] == []

    for id in [root, to_everyone]:
        preview = call(owner, "POST", f"/grants/{id}/revoke", {"preview": True}, 200)
        assert preview["people_affected"] == PEOPLE

    assert len(call(owner, "POST", f"/grants/{root}/revoke", None, 200)["ended"]) == MAX_GRANTS
    server.restart()
    assert not call(ADMIN, "GET", why, None, 200)["held"]
    assert call(ADMIN, "GET", f"{why}?at={before}", None, 200)["held"]
    server.process.terminate()
    assert server.process.wait(20) == 0, "the server didn't stop cleanly"
