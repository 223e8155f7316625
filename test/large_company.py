#!/usr/bin/env python3
"""Runs the built server for a large company, with the most grants that one entitlement may have."""
from api import (ADMIN, MAX_GRANTS, add_entitlement, add_group, delegable_grant, get, join,
                 remove_member, revoke, separate)
from service import Server, call, call_many, connect, hire, send

PEOPLE, CHAIN, NESTING = 10_000, 1_000, 200

with Server() as server:
    names = [f"p{number}" for number in range(PEOPLE)]
    tokens = hire(names)
    [owner] = hire(["olga"])
    for duty in ["pay", "order", "audit", "read"]:
        call(add_entitlement(duty, ["olga"]))
    call(separate("pay", "order"))
    call(separate("read", "audit"))

    # On a real clock, a revocation often comes in the same millisecond as the answer before it.
    connection = connect()
    for _ in range(200):
        held = send(delegable_grant(owner, "read", "olga"), connection)["id"]
        answer = send(get(ADMIN, "/people/olga/access"), connection)
        send(revoke(owner, held), connection)
        again = send(get(ADMIN, f"/people/olga/access?at={answer['at']}"), connection)
        assert answer["holds"] and again == answer, (answer, again)

    # Everyone is in "staff", which is at the bottom of a deep stack of groups.
    levels = ["staff"] + [f"level{number}" for number in range(NESTING)]
    call_many([add_group(name) for name in levels])
    call_many([join(name, "staff") for name in names])

    # One long circle of delegation, and then as many other grants as are allowed.
    root = call(delegable_grant(owner, "pay", names[0]))["id"]
    call_many([delegable_grant(tokens[at], "pay", names[(at + 1) % CHAIN]) for at in range(CHAIN)], callers=1)
    others = range(MAX_GRANTS - CHAIN - 1)
    call_many([delegable_grant(tokens[at % CHAIN], "pay", names[at % PEOPLE]) for at in others])
    assert call(delegable_grant(owner, "pay", names[0]).expecting(409))["error"] == "too_many_grants"
    call_many([join(inner, outer) for inner, outer in zip(levels, levels[1:])], callers=1)

    to_everyone = call(delegable_grant(owner, "read", levels[-1]))["id"]
    assert call(delegable_grant(owner, "order", levels[-1]).expecting(409))["people_affected"] == PEOPLE
    assert call(separate("pay", "read").expecting(409))["people_affected"] == PEOPLE
    own = call(get(tokens[-1], "/me/access"))
    assert len(own["holds"][1]["paths"][0]["through"]) == NESTING + 1
    why = f"/people/{names[CHAIN - 1]}/why/pay"
    assert len(call(get(ADMIN, why))["reasons"][0]["chain"]) == CHAIN
    before = own["at"]

    call(add_group("auditors"))
    call(delegable_grant(owner, "audit", "auditors"))
    assert call(join("staff", "auditors").expecting(409))["people_affected"] == PEOPLE
    call(join("staff", "level1"))
    assert call(remove_member("staff", "level1"))["ended"] == []

    for id in [root, to_everyone]:
        preview = call(revoke(owner, id).previewed())
        assert preview["people_affected"] == PEOPLE

    assert len(call(revoke(owner, root))["ended"]) == MAX_GRANTS
    server.restart()
    assert not call(get(ADMIN, why))["held"]
    assert call(get(ADMIN, f"{why}?at={before}"))["held"]
    server.process.terminate()
    assert server.process.wait(20) == 0, "the server didn't stop cleanly"
