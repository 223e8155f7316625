#!/usr/bin/env python3
"""Fills the memory with memberships, removes them all, and then ends the grants."""
from directories import hire_managers, managers_in_many_groups
from service import ADMIN, Server, call, call_many, call_until_full, small_company

with Server(96) as server:
    tokens, (a, _, _) = small_company()
    managers, one_round = hire_managers(0)
    made, paths = len(call_many(one_round)), []
    for batch in managers_in_many_groups(managers, 0):
        if len(call_until_full(batch)) < len(batch):
            break
        paths += [path for _, method, path, _, _ in batch if method == "PUT"]

    server.restart()
    call_many([(ADMIN, "DELETE", path, None, 200) for path in paths])
    assert len(call(tokens["olga"], "POST", f"/grants/{a}/revoke", None, 200)["ended"]) == made + 3
