#!/usr/bin/env python3
"""Has a manager shorten the same grants again and again, and then has their owner end them."""
import json
from datetime import date, timedelta
from api import ADMIN, add_entitlement, delegable_grant, get, revoke
from service import (PLENTY, Server, call, call_many, call_until_full, check_is_for_memory, connect,
                     exchange, hire, holdings)


def check(source_count, grant_count, asks_for_help=False):
    """Ann revokes Bo's sources, longest first. Returns her replies.

    With no `grant_count`, Bo makes grants until there's no room for more. If Ann asks for help,
    Olga makes the first revocation that she's refused, and an administrator the second.
    """
    olga, ann, bo, cy = hire(["olga", "ann", "bo", "cy"])
    call(add_entitlement("pay", ["olga"]))
    root = call(delegable_grant(olga, "pay", "ann"))["id"]
    ends = [f"{date(9999, 1, 1) - timedelta(days)}T00:00:00Z" for days in range(source_count)]
    sources = [made["id"] for made in call_many([delegable_grant(ann, "pay", "bo", until=end) for end in ends])]
    is_full = not grant_count
    if is_full:
        grant_count = len(call_until_full([delegable_grant(bo, "pay", "cy")] * PLENTY))
    else:
        call_many([delegable_grant(bo, "pay", "cy")] * grant_count)

    def bos_grants():
        return call(get(bo, "/people/bo/grants"))

    replies, helpers = [], [olga, ADMIN] if asks_for_help else []
    for source in sources:
        before = bos_grants()
        revocation, connection = revoke(ann, source), connect()
        preview = exchange(revocation.previewed(), connection)
        status, text = exchange(revocation, connection)

        # The memory in use wavers, so near the limit any two calls can get different answers.
        if is_full or preview[0] == status:
            assert preview == (status, text), (preview[0], status)
        replies.append(json.loads(text))
        if status != 200:
            check_is_for_memory(revocation, status, text)
            print(f"revocation {len(replies)} is refused, with {grant_count} grants")
            assert "ask an owner or an administrator" in replies[-1]["message"]
            assert call(get(ann, f"/grants/{source}"))["status"] == "active"
            assert bos_grants() == before
            if helpers:
                fallout = call(revoke(helpers.pop(0), source))
                assert len(fallout["shortened"]) == grant_count

    assert len(replies[0]["shortened"]) == grant_count and not helpers
    call(revoke(olga, root))
    for person in [ann, bo, cy]:
        assert holdings(person) == []
    return replies


for source_count, grant_count in [(20, None), (200, 3_000)]:
    with Server(96):
        assert any("error" in reply for reply in check(source_count, grant_count))

with Server(96):
    counts = [(len(reply["ended"]), len(reply["shortened"])) for reply in check(20, 10)]
    assert counts == [(1, 10)] * 19 + [(11, 0)]

# Nobody else is refused, and nor is Ann when she shortens the grants first, or ends them.
with Server(96):
    replies = check(4, None, asks_for_help=True)
    assert [reply.get("error") for reply in replies] == [None, "memory", "memory", None]
