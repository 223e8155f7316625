#!/usr/bin/env python3
"""Lets managers use all the memory that they can, in each way that they have, and then ends it all.

The names are the longest there can be, and each revocation has an idempotency key, so that it
leaves as much behind as it can.
"""
import json, sys, time, uuid
from concurrent.futures import ThreadPoolExecutor
from datetime import date, timedelta
from directories import do_everyday_work, grow, many_people
from service import ADMIN, Server, call, call_many, call_until_full, connect, exchange, grant

MEMORY_MB = int(sys.argv[1]) if len(sys.argv) > 1 else 96
OLGA, ANN, BO, CY = NAMES = [name.ljust(64, "-") for name in ["olga", "ann", "bo", "cy"]]
DUTIES = [f"duty{number}".ljust(64, "-") for number in range(MEMORY_MB // 96)]


def attempt(connection, *request, key=None):
    """Returns the reply, or None if it's refused for memory. Nothing else may go wrong."""
    status, text = exchange(connection, *request, key)
    reply = json.loads(text)
    assert status in (200, 201) or (status, reply["error"]) == (507, "memory"), (status, text)
    return reply if status != 507 else None


def revoke(connection, token, id):
    return attempt(connection, token, "POST", f"/grants/{id}/revoke", None, key=str(uuid.uuid4()))


class Managers:
    """Olga has granted the duty to Ann, who gives Bo his sources. Bo grants it to Cy."""

    def __init__(self, duty, olga, ann, bo):
        call(ADMIN, "POST", "/entitlements", {"name": duty, "owners": [OLGA]}, 201)
        self.duty, self.ann, self.bo, self.made = duty, ann, bo, []
        self.root = call(*grant(olga, duty, ANN))["id"]
        ends = [date(9999, 1, 1) - timedelta(days) for days in range(60)]
        sources = call_many([grant(ann, duty, BO, until=f"{end}T00:00:00Z") for end in ends])
        self.sources = {source["id"]: source["ends_at"] for source in sources}

    def give(self, count=49_000):
        request = grant(self.bo, self.duty, CY, until=max(self.sources.values()))
        request[3]["may_delegate"] = False
        self.made += [each["id"] for each in call_until_full([request] * count)]

    def give_few(self):
        self.give(5 * MEMORY_MB)

    def give_many(self):
        self.give(30 * MEMORY_MB)

    def revoke_source(self, id):
        return revoke(connect(), self.ann, id) and self.sources.pop(id)

    def shorten(self):
        all(self.revoke_source(id) for id in list(self.sources)[:-1])

    def shorten_at_once(self):
        def in_turn(number, id):
            time.sleep(0.003 * number)  # They only shorten anything if the longest goes first.
            self.revoke_source(id)

        with ThreadPoolExecutor(40) as pool:
            list(pool.map(in_turn, range(40), list(self.sources)))

    def preview_at_once(self):
        longest = max(self.sources, key=self.sources.get)
        request = self.ann, "POST", f"/grants/{longest}/revoke", {"preview": True}

        with ThreadPoolExecutor(12) as pool:
            assert all(pool.map(lambda _: attempt(connect(), *request, key=str(uuid.uuid4())),
                                range(12)))

    def revoke_singly(self):
        # The first duty is left whole, so that it takes as much as ever to end.
        if self.duty != DUTIES[0]:
            call_many([(self.bo, "POST", f"/grants/{id}/revoke", None, 200) for id in self.made], is_keyed=True)


for steps in [
    [Managers.give, Managers.preview_at_once, Managers.shorten, Managers.revoke_singly],
    [Managers.give_few, Managers.shorten, Managers.give, Managers.shorten],
    [Managers.give_many, Managers.shorten_at_once, Managers.shorten, Managers.give],
]:
    for is_by_owner in [True, False]:
        with Server(MEMORY_MB):
            olga, ann, bo, cy = [call(ADMIN, "POST", "/people", {"name": name}, 201)["token"]
                                 for name in NAMES]
            teams = [Managers(duty, olga, ann, bo) for duty in DUTIES]
            for step in steps:
                for team in teams:
                    step(team)
                print(f"after {step.__name__}, grants made and sources left:",
                      [(len(team.made), len(team.sources)) for team in teams])

            # That leaves an administrator some room, and using it all does no harm.
            do_everyday_work()
            grow(many_people, [], 64)

            for team in teams:
                if is_by_owner:
                    call(olga, "POST", f"/grants/{team.root}/revoke", None, 200)
                else:
                    call(ADMIN, "DELETE", f"/entitlements/{team.duty}/owners/{OLGA}", None, 200)
            for person in [ann, bo, cy]:
                assert call(person, "GET", "/me/access", None, 200)["holds"] == []
