#!/usr/bin/env python3
"""Hands over an entitlement with the most grants that it may have, and kills the server meanwhile."""
import http.client, shutil, time
from concurrent.futures import ThreadPoolExecutor
from service import ADMIN, call, call_all, connect, exchange, grant, join, start

PEOPLE, ANNS_GRANTS = 1_000, 49_998
LEAVE = ADMIN, "POST", "/people/ann/leave"


def start_on(data):
    """README.md says that this much memory is enough."""
    return start(STET_MEMORY="768M", DATA=data)


def kill(server):
    server.kill()
    server.wait()


def has_left(ann):
    """Whether all of the leaving was done. It fails if only some was."""
    left = exchange(connect(), ann, "GET", "/me/access", None)[0] == 401
    rest = call(ADMIN, "POST", f"/people/{'sam' if left else 'ann'}/leave", {"preview": True}, 200)
    assert len(rest["ended"]) == ANNS_GRANTS + 1 and rest["people_affected"] == PEOPLE + 2
    assert rest["groups"] == ["managers"] and len(rest["losses"]) == 200
    return left


server = start_on("before")
try:
    olga, ann, bo, _, _ = [call(ADMIN, "POST", "/people", {"name": name}, 201)["token"]
                           for name in ["olga", "ann", "bo", "cy", "sam"]]
    names = [f"p{number}".ljust(64, "-") for number in range(PEOPLE)]
    call_all([(ADMIN, "POST", "/people", {"name": name}, 201) for name in names])
    for duty in ["pay", "order"]:
        call(ADMIN, "POST", "/entitlements", {"name": duty, "owners": ["olga"]}, 201)
    call(ADMIN, "POST", "/groups", {"name": "managers"}, 201)
    call_all([join("ann", "managers"), join("sam", "managers")])
    for token, to in [(olga, "managers"), (ann, "bo"), (bo, "cy")]:
        call(*grant(token, "pay", to))
    call_all([grant(ann, "pay", names[at % PEOPLE]) for at in range(ANNS_GRANTS - 1)])
    assert call(*grant(olga, "pay", "cy", 409))["error"] == "too_many_grants"
    call(ADMIN, "PUT", "/conflicts/pay/order", None, 204)

    preview = call(*LEAVE, {"successor": "sam", "preview": True}, 200)
    assert len(preview["replaced"]) == ANNS_GRANTS
    assert preview["losses"] == [] and preview["people_affected"] == 0
    kill(server)

    shutil.copytree("before", "whole")
    server = start_on("whole")
    began = time.monotonic()
    real = call(*LEAVE, {"successor": "sam"}, 200)
    duration = time.monotonic() - began
    assert [each["old"] for each in real["replaced"]] == [each["old"] for each in preview["replaced"]]
    assert real["ended"] == real["shortened"] == []
    assert has_left(ann)
    kill(server)

    # The change is saved near the end of the call.
    server = start_on("before")
    with ThreadPoolExecutor(1) as pool:
        reply = pool.submit(call, *LEAVE, {"successor": "sam"}, 200)
        time.sleep(0.95 * duration)
        kill(server)
    failure = reply.exception()
    assert failure is None or isinstance(failure, (OSError, http.client.HTTPException)), failure
    server = start_on("before")
    assert has_left(ann) or failure
finally:
    server.kill()
