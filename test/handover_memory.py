#!/usr/bin/env python3
"""Hands grants over until there's no room for their replacements, and then ends them all."""
import sys
from concurrent.futures import ThreadPoolExecutor
from api import (add_entitlement, delegable_grant, grant, hand_over, record_leaving, remove_owner,
                 revoke)
from service import (COMPANY_END, LONGEST, PLENTY, Server, add_group_of, call, call_many,
                     call_unless_full, call_until_full, hire, holdings, padded, small_company)

MEMORY_MB = int(sys.argv[1]) if len(sys.argv) > 1 else 96


def leave_a_full_server(name_size):
    """Ann has filled the memory, so she can only leave with no successor."""
    ANN, CY, SAM, PAY = [padded(name, name_size) for name in ["ann", "cy", "sam", "pay"]]
    tokens, _ = small_company(name_size)
    made = len(call_until_full([delegable_grant(tokens["ann"], PAY, CY, COMPANY_END)] * PLENTY)) + 2

    to_sam = record_leaving(ANN, successor=SAM).expecting(507)
    for request in [to_sam.previewed(), to_sam]:
        assert call(request)["error"] == "memory"
    assert holdings(tokens["ann"])

    # Cy has no right of his own, so there's nothing to replace.
    assert len(call(record_leaving(ANN, successor=CY).previewed())["ended"]) == made
    assert call(record_leaving(ANN).previewed())["people_affected"] == 2
    assert len(call(record_leaving(ANN))["ended"]) == made
    for name in ["bo", "cy"]:
        assert holdings(tokens[name]) == []


def hand_over_all_that_fits(manager_count):
    """Managers make grants for as long as a preview passes, and then all hand over at once."""
    OLGA, BO, SAM = [padded(name) for name in ["olga", "bo", "sam"]]
    names = [padded(f"manager{number}") for number in range(manager_count)]
    duties = [padded(f"duty{number}") for number in range(1 + MEMORY_MB // 256)]
    (olga, bo, _), managers = hire([OLGA, BO, SAM]), hire(names)
    add_group_of(names + [SAM], "managers")
    for duty in duties:
        call(add_entitlement(duty, [OLGA]))
        call(delegable_grant(olga, duty, "managers"))

    # These can't be delegated, so revoking them is quick.
    batch = [grant(token, duty, BO) for duty in duties for token in managers]
    batch *= 4 * MEMORY_MB // len(batch)
    made = []
    while call_unless_full(hand_over(names[0], SAM).previewed()):
        made += call_many(batch)
    assert len(made) >= 30 * MEMORY_MB, "the handover was refused far too soon"

    # The memory in use wavers by a megabyte or two, so only real calls find the largest that fits.
    live = [each["id"] for each in made]
    handovers = [hand_over(name, SAM) for name in names]
    with ThreadPoolExecutor(manager_count) as pool:
        while not any(done := [bool(reply) for reply in pool.map(call_unless_full, handovers)]):
            ids = [live.pop() for _ in batch[::2]]
            call_many([revoke(olga, id) for id in ids])
    print(f"{len(made)} grants were made, {len(live)} kept, and {sum(done)} of {manager_count} handed over")
    assert sum(done) == 1

    for duty in duties:
        call(remove_owner(OLGA, duty))
    assert holdings(bo) == []


# With much more memory, one entitlement's grants don't fill it.
for name_size in [0, LONGEST] if MEMORY_MB <= 512 else []:
    with Server(MEMORY_MB):
        leave_a_full_server(name_size)

for manager_count in [1, 4]:
    with Server(MEMORY_MB):
        hand_over_all_that_fits(manager_count)
