#!/usr/bin/env python3
"""Asks about access while it's being changed, and then checks that each answer stands."""
import time
from concurrent.futures import ThreadPoolExecutor
from datetime import datetime, timezone
from service import (ADMIN, PLENTY, Server, call, call_many, call_until_full, connect, exchange,
                     grant, join, send)


def answers_during(work, token):
    """Reads the person's access without pause, until the work is done."""
    connection, answers = connect(), []
    while not work.done():
        answers.append(send(connection, token, "GET", "/me/access", None, 200))
    work.result()
    return answers


def check_unchanged(answers, token):
    connection = connect()
    for answer in answers:
        at = answer["at"]
        again = send(connection, token, "GET", f"/me/access?at={at}", None, 200)
        why = send(connection, ida, "GET", f"/people/{answer['person']}/why/pay?at={at}", None, 200)
        assert again == answer and why["held"] == bool(answer["holds"]), (answer, again)


def grant_and_revoke():
    connection = connect()
    for _ in range(500):
        held = send(connection, *grant(olga, "pay", "ann"))["id"]
        send(connection, olga, "POST", f"/grants/{held}/revoke", None, 200)


def join_and_leave():
    connection = connect()
    for _ in range(500):
        send(connection, *join("ann", "payers"))
        send(connection, ADMIN, "DELETE", "/groups/payers/members/ann", None, 200)


def ask_why_soon():
    time.sleep(0.05)
    question = f"/people/bo/why/pay?at={datetime.now(timezone.utc):%Y-%m-%dT%H:%M:%S.%fZ}"
    return question, call(ida, "GET", question, None, 200)


def set_up():
    people = [call(ADMIN, "POST", "/people", {"name": name, "is_auditor": name == "ida"}, 201)
              for name in ["olga", "ann", "bo", "cy", "ida"]]
    call(ADMIN, "POST", "/entitlements", {"name": "pay", "owners": ["olga"]}, 201)
    return [person["token"] for person in people]


with Server() as server:
    olga, ann, bo, _, ida = set_up()
    call(ADMIN, "POST", "/groups", {"name": "payers"}, 201)
    call(*grant(olga, "pay", "payers"))

    with ThreadPoolExecutor() as pool:
        for small_changes in [grant_and_revoke, join_and_leave]:
            check_unchanged(answers_during(pool.submit(small_changes), ann), ann)

        root = call(*grant(olga, "pay", "ann"))["id"]
        call_many([grant(ann, "pay", "bo")] + [grant(ann, "pay", "cy")] * 40_000)
        revocation = pool.submit(call, olga, "POST", f"/grants/{root}/revoke", None, 200)
        audit = pool.submit(ask_why_soon)
        answers = answers_during(revocation, bo)

    question, why = audit.result()
    assert call(bo, "GET", "/me/access", None, 200)["holds"] == []
    check_unchanged(answers, bo)
    assert call(ida, "GET", question, None, 200) == why

    server.restart()
    check_unchanged(answers, bo)
    assert call(ida, "GET", question, None, 200) == why

# Olga shortens Ann's grants until a request is stopped for memory, which may be after it has saved.
with Server(48):
    olga, ann, bo, _, ida = set_up()
    sources = call_many([grant(olga, "pay", "ann", until=f"{9999 - years}-01-01T00:00:00Z")
                        for years in range(50)])
    call(*grant(ann, "pay", "bo"))
    call_until_full([grant(ann, "pay", "cy")] * PLENTY)
    assert any(exchange(connect(), olga, "POST", f"/grants/{source['id']}/revoke", None)[0] != 200
               for source in sources)
    answer = call(bo, "GET", "/me/access", None, 200)
    time.sleep(2)
    check_unchanged([answer], bo)
