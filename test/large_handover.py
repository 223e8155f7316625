#!/usr/bin/env python3
"""Hands over an entitlement with the most grants that it may have, and kills the server meanwhile."""
import http.client, shutil, time
from concurrent.futures import ThreadPoolExecutor
from api import add_entitlement, delegable_grant, get, record_leaving, separate
from service import COMPANY_END, Server, call, call_many, exchange, hire, padded, small_company

PEOPLE, ANNS_GRANTS = 1_000, 49_998
LEAVING = record_leaving("ann", successor="sam")


def has_left(ann):
    """Whether all of the leaving was done. It fails if only some was."""
    left = exchange(get(ann, "/me/access"))[0] == 401
    rest = call(record_leaving("sam" if left else "ann").previewed())
    assert len(rest["ended"]) == ANNS_GRANTS + 1 and rest["people_affected"] == PEOPLE + 2
    assert rest["groups"] == ["managers"] and len(rest["losses"]) == 200
    return left


# README.md says that this much memory is enough.
with Server(768) as server:
    tokens, _ = small_company()
    olga, ann = tokens["olga"], tokens["ann"]
    names = [padded(f"p{number}") for number in range(PEOPLE)]
    hire(names)
    call(add_entitlement("order", ["olga"]))
    call_many([delegable_grant(ann, "pay", names[at % PEOPLE], COMPANY_END) for at in range(ANNS_GRANTS - 1)])
    assert call(delegable_grant(olga, "pay", "cy").expecting(409))["error"] == "too_many_grants"
    call(separate("pay", "order"))

    preview = call(LEAVING.previewed())
    assert len(preview["replaced"]) == ANNS_GRANTS
    assert preview["losses"] == [] and preview["people_affected"] == 0
    server.kill()

    shutil.copytree(server.data, "whole")
    server.start(data="whole")
    began = time.monotonic()
    real = call(LEAVING)
    duration = time.monotonic() - began
    assert [each["old"] for each in real["replaced"]] == [each["old"] for each in preview["replaced"]]
    assert real["ended"] == real["shortened"] == []
    assert has_left(ann)
    server.kill()

    # The change is saved near the end of the call.
    server.start()
    with ThreadPoolExecutor(1) as pool:
        reply = pool.submit(call, LEAVING)
        time.sleep(0.95 * duration)
        server.kill()
    failure = reply.exception()
    assert failure is None or isinstance(failure, (OSError, http.client.HTTPException)), failure
    server.start()
    assert has_left(ann) or failure
