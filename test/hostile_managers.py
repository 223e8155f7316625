#!/usr/bin/env python3
"""Lets managers use all the memory that they can, in each way that they have, and then ends it all.

The names are the longest there can be, and each revocation has an idempotency key, so that it
leaves as much behind as it can.
"""
import sys, time
from concurrent.futures import ThreadPoolExecutor
from datetime import date, timedelta
from api import add_entitlement, delegable_grant, grant, remove_owner, revoke
from directories import do_everyday_work, grow, many_people
from service import (LONGEST, Server, call, call_many, call_unless_full, call_until_full, hire,
                     holdings, padded)

MEMORY_MB = int(sys.argv[1]) if len(sys.argv) > 1 else 96
OLGA, ANN, BO, CY = NAMES = [padded(name) for name in ["olga", "ann", "bo", "cy"]]
DUTIES = [padded(f"duty{number}") for number in range(MEMORY_MB // 96)]


class Managers:
    """Olga has granted the duty to Ann, who gives Bo his sources. Bo grants it to Cy."""

    def __init__(self, duty, olga, ann, bo):
        call(add_entitlement(duty, [OLGA]))
        self.duty, self.ann, self.bo, self.made = duty, ann, bo, []
        self.root = call(delegable_grant(olga, duty, ANN))["id"]
        ends = [date(9999, 1, 1) - timedelta(days) for days in range(60)]
        sources = call_many([delegable_grant(ann, duty, BO, until=f"{end}T00:00:00Z") for end in ends])
        self.sources = {source["id"]: source["ends_at"] for source in sources}

    def give(self, count=49_000):
        request = grant(self.bo, self.duty, CY, until=max(self.sources.values()))
        self.made += [each["id"] for each in call_until_full([request] * count)]

    def give_few(self):
        self.give(5 * MEMORY_MB)

    def give_many(self):
        self.give(30 * MEMORY_MB)

    def revoke_source(self, id):
        return call_unless_full(revoke(self.ann, id), is_keyed=True) and self.sources.pop(id)

    def shorten(self):
        all(self.revoke_source(id) for id in list(self.sources)[:-1])

    def shorten_at_once(self):
        def in_turn(number, id):
            time.sleep(0.003 * number)  # They only shorten anything if the longest goes first.
            self.revoke_source(id)

        with ThreadPoolExecutor(40) as pool:
            list(pool.map(in_turn, range(40), list(self.sources)))

    def preview_at_once(self):
        longest = max(self.sources, key=self.sources.get)
        request = revoke(self.ann, longest).previewed()

        with ThreadPoolExecutor(12) as pool:
            assert all(pool.map(lambda _: call_unless_full(request, is_keyed=True), range(12)))

    def revoke_singly(self):
        # The first duty is left whole, so that it takes as much as ever to end.
        if self.duty != DUTIES[0]:
            call_many([revoke(self.bo, id) for id in self.made], is_keyed=True)


for steps in [
    [Managers.give, Managers.preview_at_once, Managers.shorten, Managers.revoke_singly],
    [Managers.give_few, Managers.shorten, Managers.give, Managers.shorten],
    [Managers.give_many, Managers.shorten_at_once, Managers.shorten, Managers.give],
]:
    for is_by_owner in [True, False]:
        with Server(MEMORY_MB):
            olga, ann, bo, cy = hire(NAMES)
            by_duty = [Managers(duty, olga, ann, bo) for duty in DUTIES]
            for step in steps:
                for managers in by_duty:
                    step(managers)
                print(f"after {step.__name__}, grants made and sources left:",
                      [(len(managers.made), len(managers.sources)) for managers in by_duty])

            # That leaves an administrator some room, and using it all does no harm.
            do_everyday_work()
            grow(many_people, [], LONGEST)

            for managers in by_duty:
                if is_by_owner:
                    call(revoke(olga, managers.root))
                else:
                    call(remove_owner(OLGA, managers.duty))
            for person in [ann, bo, cy]:
                assert holdings(person) == []
