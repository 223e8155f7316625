#!/usr/bin/env python3
"""Fills the memory with memberships, removes them all, and then ends the grants."""
from api import ADMIN, Request, revoke
from directories import hire_batch_of_managers, managers_in_many_groups
from service import Server, call, call_many, call_until_full, small_company

with Server(96) as server:
    tokens, (a, _, _) = small_company()
    managers, one_round = hire_batch_of_managers(0)
    made, paths = len(call_many(one_round)), []
    for batch in managers_in_many_groups(managers, 0):
        if len(call_until_full(batch)) < len(batch):
            break
        paths += [request.path for request in batch if request.method == "PUT"]

    server.restart()
    call_many([Request(ADMIN, "DELETE", path) for path in paths])
    assert len(call(revoke(tokens["olga"], a))["ended"]) == made + 3
