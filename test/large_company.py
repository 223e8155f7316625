#!/usr/bin/env python3
"""Runs the built server for a large company, with the most grants that one entitlement may have."""
import http.client, json, os, subprocess, time
from concurrent.futures import ThreadPoolExecutor

PEOPLE, CHAIN, NESTING, MAX_GRANTS = 10_000, 1_000, 200, 50_000
ADMIN = "a-token-for-this-script-only"
EXPIRY = "9999-01-01T00:00:00Z"
PORT = int(os.environ["PORT"])


def start():
    env = dict(os.environ, ADMIN_TOKENS="root:" + ADMIN)
    server = subprocess.Popen([os.environ["PROGRAM"]], env=env, stdout=subprocess.PIPE,
                              stderr=open("server.log", "a"))
    assert server.stdout.readline(), "the server didn't start"
    return server


def connect():
    return http.client.HTTPConnection("127.0.0.1", PORT, timeout=60)


def send(connection, token, method, path, body, status):
    headers = {"authorization": "Bearer " + token, "content-type": "application/json"}
    connection.request(method, path, body and json.dumps(body), headers)
    response = connection.getresponse()
    text = response.read()
    assert response.status == status, (method, path, response.status, text[:300])
    return json.loads(text) if text else None


def call(*request):
    """Sends one request, and prints how long it took."""
    began = time.monotonic()
    reply = send(connect(), *request)
    print(f"{time.monotonic() - began:6.3f} s  {request[1]} {request[2]} {request[4]}")
    return reply


def call_all(requests, callers=32):
    """Sends the requests from several callers at once, and returns the replies in order."""
    def share(first):
        connection = connect()
        return [send(connection, *request) for request in requests[first::callers]]

    with ThreadPoolExecutor(callers) as pool:
        shares = list(pool.map(share, range(callers)))
    return [shares[at % callers][at // callers] for at in range(len(requests))]


def grant(token, entitlement, to, status=201):
    body = {"entitlement": entitlement, "to": to, "expires_at": EXPIRY, "may_delegate": True}
    return token, "POST", "/grants", body, status


def join(member, group, status=204):
    return ADMIN, "PUT", f"/groups/{group}/members/{member}", None, status


server = start()
try:
    names = [f"p{number}" for number in range(PEOPLE)]
    hired = call_all([(ADMIN, "POST", "/people", {"name": name}, 201) for name in names])
    tokens = [reply["token"] for reply in hired]
    owner = call(ADMIN, "POST", "/people", {"name": "olga"}, 201)["token"]
    for duty in ["pay", "order", "audit", "read"]:
        call(ADMIN, "POST", "/entitlements", {"name": duty, "owners": ["olga"]}, 201)
    call(ADMIN, "PUT", "/conflicts/pay/order", None, 204)
    call(ADMIN, "PUT", "/conflicts/read/audit", None, 204)

    # On a real clock, a revocation often comes in the same millisecond as the answer before it.
    connection = connect()
    for _ in range(200):
        held = send(connection, *grant(owner, "read", "olga"))["id"]
        answer = send(connection, ADMIN, "GET", "/people/olga/access", None, 200)
        send(connection, owner, "POST", f"/grants/{held}/revoke", None, 200)
        again = send(connection, ADMIN, "GET", f"/people/olga/access?at={answer['at']}", None, 200)
        assert answer["holds"] and again == answer, (answer, again)

    # Everyone is in "staff", which is at the bottom of a deep stack of groups.
    levels = ["staff"] + [f"level{number}" for number in range(NESTING)]
    call_all([(ADMIN, "POST", "/groups", {"name": name}, 201) for name in levels])
    call_all([join(name, "staff") for name in names])

    # One long circle of delegation, and then as many other grants as are allowed.
    root = call(*grant(owner, "pay", names[0]))["id"]
    call_all([grant(tokens[at], "pay", names[(at + 1) % CHAIN]) for at in range(CHAIN)], callers=1)
    others = range(MAX_GRANTS - CHAIN - 1)
    call_all([grant(tokens[at % CHAIN], "pay", names[at % PEOPLE]) for at in others])
    assert call(*grant(owner, "pay", names[0], 409))["error"] == "too_many_grants"
    call_all([join(inner, outer) for inner, outer in zip(levels, levels[1:])], callers=1)

    call(*grant(owner, "read", levels[-1]))
    assert call(*grant(owner, "order", levels[-1], 409))["people_affected"] == PEOPLE
    assert call(ADMIN, "PUT", "/conflicts/pay/read", None, 409)["people_affected"] == PEOPLE
    own = call(tokens[-1], "GET", "/me/access", None, 200)
    assert len(own["holds"][1]["paths"][0]["through"]) == NESTING + 1
    why = f"/people/{names[CHAIN - 1]}/why/pay"
    assert len(call(ADMIN, "GET", why, None, 200)["reasons"][0]["chain"]) == CHAIN
    before = own["at"]

    call(ADMIN, "POST", "/groups", {"name": "auditors"}, 201)
    call(*grant(owner, "audit", "auditors"))
    assert call(*join("staff", "auditors", 409))["people_affected"] == PEOPLE
    call(*join("staff", "level1"))
    assert call(ADMIN, "DELETE", "/groups/level1/members/staff", None, 200)["ended"] == []

    assert len(call(owner, "POST", f"/grants/{root}/revoke", None, 200)["ended"]) == MAX_GRANTS
    server.kill()
    server.wait()
    server = start()
    assert not call(ADMIN, "GET", why, None, 200)["held"]
    assert call(ADMIN, "GET", f"{why}?at={before}", None, 200)["held"]
    server.terminate()
    assert server.wait(20) == 0, "the server didn't stop cleanly"
finally:
    server.kill()
