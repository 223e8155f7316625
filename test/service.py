"""Starts the built server and calls it, for the scripts beside this file."""
import contextlib, http.client, json, os, subprocess, tempfile, time
from concurrent.futures import ThreadPoolExecutor

ADMIN = "a-token-for-this-script-only"
EXPIRY = "9999-01-01T00:00:00Z"
PORT = int(os.environ["PORT"])
CALLERS, PER_ENTITLEMENT = 8, 49_992


def start(**settings):
    env = dict(os.environ, ADMIN_TOKENS="root:" + ADMIN, **settings)
    server = subprocess.Popen([os.environ["PROGRAM"]], env=env, stdout=subprocess.PIPE,
                              stderr=open("server.log", "a"))
    assert server.stdout.readline(), "the server didn't start"
    return server


@contextlib.contextmanager
def empty_server(memory_mb):
    with tempfile.TemporaryDirectory(dir=".") as data:
        server = start(STET_MEMORY=f"{memory_mb}M", DATA=data)
        try:
            yield
        finally:
            server.kill()
            server.wait()


def connect():
    return http.client.HTTPConnection("127.0.0.1", PORT, timeout=60)


def exchange(connection, token, method, path, body, key=None):
    headers = {"authorization": "Bearer " + token, "content-type": "application/json"}
    if key:
        headers["idempotency-key"] = key
    connection.request(method, path, body and json.dumps(body), headers)
    response = connection.getresponse()
    return response.status, response.read()


def send(connection, token, method, path, body, expected):
    status, text = exchange(connection, token, method, path, body)
    assert status == expected, (method, path, status, text[:300])
    return json.loads(text) if text else None


def call(*request):
    """Sends one request, and prints how long it took."""
    began = time.monotonic()
    reply = send(connect(), *request)
    print(f"{time.monotonic() - began:6.3f} s  {request[1]} {request[2]} {request[4]}")
    return reply


def call_all(requests, callers=32):
    """Sends the requests from several callers at once, and returns the replies in order."""
    def share(first):
        connection = connect()
        return [send(connection, *request) for request in requests[first::callers]]

    with ThreadPoolExecutor(callers) as pool:
        shares = list(pool.map(share, range(callers)))
    return [shares[at % callers][at // callers] for at in range(len(requests))]


def grant(token, entitlement, to, status=201, until=EXPIRY):
    body = {"entitlement": entitlement, "to": to, "expires_at": until, "may_delegate": True}
    return token, "POST", "/grants", body, status


def join(member, group, status=204):
    return ADMIN, "PUT", f"/groups/{group}/members/{member}", None, status


def fill(token, entitlement, holder):
    """Returns how many grants were made, which is fewer than PER_ENTITLEMENT if memory is full."""
    def share(_):
        connection = connect()
        for made in range(PER_ENTITLEMENT // CALLERS):
            status, text = exchange(connection, *grant(token, entitlement, holder)[:-1])
            if status == 507:
                return made
            assert status == 201, (status, text)
        return PER_ENTITLEMENT // CALLERS

    with ThreadPoolExecutor(CALLERS) as pool:
        return sum(pool.map(share, range(CALLERS)))
