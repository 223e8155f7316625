#!/usr/bin/env python3
"""Hands grants over until there's no room for their replacements, and then ends them all."""
import json, sys
from concurrent.futures import ThreadPoolExecutor
from service import (ADMIN, PLENTY, Server, call, call_many, call_until_full, connect, exchange,
                     grant, join)

MEMORY_MB = int(sys.argv[1]) if len(sys.argv) > 1 else 96


def hire(names):
    return [call(ADMIN, "POST", "/people", {"name": name}, 201)["token"] for name in names]


def delegate_to_managers(olga, owner, duties, managers):
    call(ADMIN, "POST", "/groups", {"name": "managers"}, 201)
    call_many([join(name, "managers") for name in managers])
    for duty in duties:
        call(ADMIN, "POST", "/entitlements", {"name": duty, "owners": [owner]}, 201)
        call(*grant(olga, duty, "managers"))


def hand_over(person, successor, preview=False):
    """Returns False if it's refused for memory. Nothing else may go wrong."""
    body = {"successor": successor, "preview": preview}
    status, text = exchange(connect(), ADMIN, "POST", f"/people/{person}/handover", body)
    assert status == 200 or (status, json.loads(text)["error"]) == (507, "memory"), (status, text)
    return status == 200


def leave_a_full_server(name_size):
    """Ann has filled the memory, so she can only leave with no successor."""
    OLGA, ANN, BO, CY, SAM, PAY = [name.ljust(name_size, "-")
                                   for name in ["olga", "ann", "bo", "cy", "sam", "pay"]]
    olga, ann, bo, cy, _ = hire([OLGA, ANN, BO, CY, SAM])
    delegate_to_managers(olga, OLGA, [PAY], [ANN, SAM])
    call(*grant(ann, PAY, BO))
    call(*grant(bo, PAY, CY))
    made = len(call_until_full([grant(ann, PAY, CY)] * PLENTY)) + 2

    leave = ADMIN, "POST", f"/people/{ANN}/leave"
    for preview in [True, False]:
        assert call(*leave, {"successor": SAM, "preview": preview}, 507)["error"] == "memory"
    assert call(ann, "GET", "/me/access", None, 200)["holds"]

    # Cy has no right of his own, so there's nothing to replace.
    assert len(call(*leave, {"successor": CY, "preview": True}, 200)["ended"]) == made
    assert call(*leave, {"preview": True}, 200)["people_affected"] == 2
    assert len(call(*leave, {}, 200)["ended"]) == made
    for token in [bo, cy]:
        assert call(token, "GET", "/me/access", None, 200)["holds"] == []


def hand_over_all_that_fits(manager_count):
    """Managers make grants for as long as a preview passes, and then all hand over at once."""
    OLGA, BO, SAM = [name.ljust(64, "-") for name in ["olga", "bo", "sam"]]
    names = [f"manager{number}".ljust(64, "-") for number in range(manager_count)]
    duties = [f"duty{number}".ljust(64, "-") for number in range(1 + MEMORY_MB // 256)]
    (olga, bo, _), managers = hire([OLGA, BO, SAM]), hire(names)
    delegate_to_managers(olga, OLGA, duties, names + [SAM])

    batch = [grant(token, duty, BO) for duty in duties for token in managers]
    for request in batch:
        request[3]["may_delegate"] = False  # Revoking these is quick.
    batch *= 4 * MEMORY_MB // len(batch)
    made = []
    while hand_over(names[0], SAM, preview=True):
        made += call_many(batch)
    assert len(made) >= 30 * MEMORY_MB, "the handover was refused far too soon"

    # The memory in use wavers by a megabyte or two, so only real calls find the largest that fits.
    live = [each["id"] for each in made]
    with ThreadPoolExecutor(manager_count) as pool:
        while not any(done := list(pool.map(lambda name: hand_over(name, SAM), names))):
            ids = [live.pop() for _ in batch[::2]]
            call_many([(olga, "POST", f"/grants/{id}/revoke", None, 200) for id in ids])
    print(f"{len(made)} grants were made, {len(live)} kept, and {sum(done)} of {manager_count} handed over")
    assert sum(done) == 1

    for duty in duties:
        call(ADMIN, "DELETE", f"/entitlements/{duty}/owners/{OLGA}", None, 200)
    assert call(bo, "GET", "/me/access", None, 200)["holds"] == []


# With much more memory, one entitlement's grants don't fill it.
for name_size in [0, 64] if MEMORY_MB <= 512 else []:
    with Server(MEMORY_MB):
        leave_a_full_server(name_size)

for manager_count in [1, 4]:
    with Server(MEMORY_MB):
        hand_over_all_that_fits(manager_count)
