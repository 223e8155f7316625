#!/usr/bin/env python3
"""Hands over an entitlement with the most grants that it may have, and kills the server meanwhile."""
import http.client, shutil, time
from concurrent.futures import ThreadPoolExecutor
from service import ADMIN, Server, call, call_many, connect, exchange, grant, join

PEOPLE, ANNS_GRANTS = 1_000, 49_998
LEAVE = ADMIN, "POST", "/people/ann/leave"


def has_left(ann):
    """Whether all of the leaving was done. It fails if only some was."""
    left = exchange(connect(), ann, "GET", "/me/access", None)[0] == 401
    rest = call(ADMIN, "POST", f"/people/{'sam' if left else 'ann'}/leave", {"preview": True}, 200)
    assert len(rest["ended"]) == ANNS_GRANTS + 1 and rest["people_affected"] == PEOPLE + 2
    assert rest["groups"] == ["managers"] and len(rest["losses"]) == 200
    return left


# README.md says that this much memory is enough.
with Server(768) as server:
    olga, ann, bo, _, _ = [call(ADMIN, "POST", "/people", {"name": name}, 201)["token"]
                           for name in ["olga", "ann", "bo", "cy", "sam"]]
    names = [f"p{number}".ljust(64, "-") for number in range(PEOPLE)]
    call_many([(ADMIN, "POST", "/people", {"name": name}, 201) for name in names])
    for duty in ["pay", "order"]:
        call(ADMIN, "POST", "/entitlements", {"name": duty, "owners": ["olga"]}, 201)
    call(ADMIN, "POST", "/groups", {"name": "managers"}, 201)
    call_many([join("ann", "managers"), join("sam", "managers")])
    for token, to in [(olga, "managers"), (ann, "bo"), (bo, "cy")]:
        call(*grant(token, "pay", to))
    call_many([grant(ann, "pay", names[at % PEOPLE]) for at in range(ANNS_GRANTS - 1)])
    assert call(*grant(olga, "pay", "cy", 409))["error"] == "too_many_grants"
    call(ADMIN, "PUT", "/conflicts/pay/order", None, 204)

    preview = call(*LEAVE, {"successor": "sam", "preview": True}, 200)
    assert len(preview["replaced"]) == ANNS_GRANTS
    assert preview["losses"] == [] and preview["people_affected"] == 0
    server.kill()

    shutil.copytree(server.data, "whole")
    server.start(data="whole")
    began = time.monotonic()
    real = call(*LEAVE, {"successor": "sam"}, 200)
    duration = time.monotonic() - began
    assert [each["old"] for each in real["replaced"]] == [each["old"] for each in preview["replaced"]]
    assert real["ended"] == real["shortened"] == []
    assert has_left(ann)
    server.kill()

    # The change is saved near the end of the call.
    server.start()
    with ThreadPoolExecutor(1) as pool:
        reply = pool.submit(call, *LEAVE, {"successor": "sam"}, 200)
        time.sleep(0.95 * duration)
        server.kill()
    failure = reply.exception()
    assert failure is None or isinstance(failure, (OSError, http.client.HTTPException)), failure
    server.start()
    assert has_left(ann) or failure
