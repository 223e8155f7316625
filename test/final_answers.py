#!/usr/bin/env python3
"""Asks about access while it's being changed, and then checks that each answer stands."""
import time
from concurrent.futures import ThreadPoolExecutor
from datetime import datetime, timezone
from api import (add_entitlement, add_group, add_person, delegable_grant, get, join, remove_member,
                 revoke, year)
from service import (PLENTY, Server, call, call_many, call_until_full, connect, exchange, hire,
                     holdings, send)


def answers_during(work, token):
    """Reads the person's access without pause, until the work is done."""
    connection, answers = connect(), []
    while not work.done():
        answers.append(send(get(token, "/me/access"), connection))
    work.result()
    return answers


def check_unchanged(answers, token):
    connection = connect()
    for answer in answers:
        at = answer["at"]
        again = send(get(token, f"/me/access?at={at}"), connection)
        why = send(get(ida, f"/people/{answer['person']}/why/pay?at={at}"), connection)
        assert again == answer and why["held"] == bool(answer["holds"]), (answer, again)


def grant_and_revoke():
    connection = connect()
    for _ in range(500):
        held = send(delegable_grant(olga, "pay", "ann"), connection)["id"]
        send(revoke(olga, held), connection)


def join_and_remove():
    connection = connect()
    for _ in range(500):
        send(join("ann", "payers"), connection)
        send(remove_member("ann", "payers"), connection)


def ask_why_soon():
    time.sleep(0.05)
    question = f"/people/bo/why/pay?at={datetime.now(timezone.utc):%Y-%m-%dT%H:%M:%S.%fZ}"
    return question, call(get(ida, question))


def set_up():
    tokens = hire(["olga", "ann", "bo", "cy"])
    call(add_entitlement("pay", ["olga"]))
    return tokens + [call(add_person("ida", is_auditor=True))["token"]]


with Server() as server:
    olga, ann, bo, _, ida = set_up()
    call(add_group("payers"))
    call(delegable_grant(olga, "pay", "payers"))

    with ThreadPoolExecutor() as pool:
        for small_changes in [grant_and_revoke, join_and_remove]:
            check_unchanged(answers_during(pool.submit(small_changes), ann), ann)

        root = call(delegable_grant(olga, "pay", "ann"))["id"]
        call_many([delegable_grant(ann, "pay", "bo")] + [delegable_grant(ann, "pay", "cy")] * 40_000)
        revocation = pool.submit(call, revoke(olga, root))
        audit = pool.submit(ask_why_soon)
        answers = answers_during(revocation, bo)

    question, why = audit.result()
    assert holdings(bo) == []
    check_unchanged(answers, bo)
    assert call(get(ida, question)) == why

    server.restart()
    check_unchanged(answers, bo)
    assert call(get(ida, question)) == why

# Olga shortens Ann's grants until a request is stopped for memory, which may be after it has saved.
with Server(48):
    olga, ann, bo, _, ida = set_up()
    sources = call_many([delegable_grant(olga, "pay", "ann", until=year(9999 - years))
                         for years in range(50)])
    call(delegable_grant(ann, "pay", "bo"))
    call_until_full([delegable_grant(ann, "pay", "cy")] * PLENTY)
    assert any(exchange(revoke(olga, source["id"]))[0] != 200 for source in sources)
    answer = call(get(bo, "/me/access"))
    time.sleep(2)
    check_unchanged([answer], bo)
