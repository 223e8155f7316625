#!/usr/bin/env python3
"""Lets a manager make grants until there's no room for more, and then takes their access away."""
from concurrent.futures import ThreadPoolExecutor
from service import ADMIN, call, connect, exchange, grant, start

CALLERS, PER_ENTITLEMENT = 8, 48_000


def fill(token, entitlement, holder):
    """Returns how many grants were made, which is fewer than PER_ENTITLEMENT if memory is full."""
    def share(_):
        connection = connect()
        for made in range(PER_ENTITLEMENT // CALLERS):
            status, text = exchange(connection, *grant(token, entitlement, holder)[:-1])
            if status == 507:
                return made
            assert status == 201, (status, text)
        return PER_ENTITLEMENT // CALLERS

    with ThreadPoolExecutor(CALLERS) as pool:
        return sum(pool.map(share, range(CALLERS)))


server = start(STET_MEMORY="32M")
try:
    olga, ann, _ = [call(ADMIN, "POST", "/people", {"name": name}, 201)["token"]
                    for name in ["olga", "ann", "bo"]]
    sources = {}
    for duty in ["pay", "order", "audit"]:
        call(ADMIN, "POST", "/entitlements", {"name": duty, "owners": ["olga"]}, 201)
        sources[duty] = call(*grant(olga, duty, "ann"))["id"]

    made = {duty: fill(ann, duty, "bo") for duty in sources}
    assert made["audit"] < PER_ENTITLEMENT, "memory never filled"
    for duty, source in sources.items():
        assert len(call(olga, "POST", f"/grants/{source}/revoke", None, 200)["ended"]) == made[duty] + 1
finally:
    server.kill()
