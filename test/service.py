"""Starts the built server and calls it, for the scripts beside this file."""
import asyncio, contextlib, http.client, json, os, re, subprocess, tempfile, time, uuid
from concurrent.futures import ThreadPoolExecutor

ADMIN = "a-token-for-this-script-only"
EXPIRY = "9999-01-01T00:00:00Z"
PORT = int(os.environ["PORT"])
CALLERS, PER_ENTITLEMENT = 8, 49_992


def start(**settings):
    env = dict(os.environ, ADMIN_TOKENS="root:" + ADMIN, **settings)
    server = subprocess.Popen([os.environ["PROGRAM"]], env=env, stdout=subprocess.PIPE,
                              stderr=open("server.log", "a"))
    assert server.stdout.readline(), "the server didn't start"
    return server


@contextlib.contextmanager
def empty_server(memory_mb):
    """Gives a function that kills the server and starts it again."""
    with tempfile.TemporaryDirectory(dir=".") as data:
        settings = dict(STET_MEMORY=f"{memory_mb}M", DATA=data)
        server = start(**settings)

        def restart():
            nonlocal server
            server.kill()
            server.wait()
            server = start(**settings)

        try:
            yield restart
        finally:
            server.kill()
            server.wait()


def connect():
    return http.client.HTTPConnection("127.0.0.1", PORT, timeout=60)


def exchange(connection, token, method, path, body, key=None):
    headers = {"authorization": "Bearer " + token, "content-type": "application/json"}
    if key:
        headers["idempotency-key"] = key
    connection.request(method, path, body and json.dumps(body), headers)
    response = connection.getresponse()
    return response.status, response.read()


def send(connection, token, method, path, body, expected):
    status, text = exchange(connection, token, method, path, body)
    assert status == expected, (method, path, status, text[:300])
    return json.loads(text) if text else None


def call(*request):
    """Sends one request, and prints how long it took."""
    began = time.monotonic()
    reply = send(connect(), *request)
    print(f"{time.monotonic() - began:6.3f} s  {request[1]} {request[2]} {request[4]}")
    return reply


def call_within(seconds, server, *request):
    """It counts the server's CPU time, since other scripts are competing for the machine."""
    def used():
        with open(f"/proc/{server.pid}/stat") as stat:
            user, system = stat.read().rsplit(")", 1)[1].split()[11:13]
        return (int(user) + int(system)) / os.sysconf("SC_CLK_TCK")

    before = used()
    reply = call(*request)
    assert used() - before < seconds, f"{request[2]} took over {seconds} s"
    return reply


def call_all(requests, callers=32):
    """Sends the requests from several callers at once, and returns the replies in order."""
    def share(first):
        connection = connect()
        return [send(connection, *request) for request in requests[first::callers]]

    with ThreadPoolExecutor(callers) as pool:
        shares = list(pool.map(share, range(callers)))
    return [shares[at % callers][at // callers] for at in range(len(requests))]


def grant(token, entitlement, to, status=201, until=EXPIRY):
    body = {"entitlement": entitlement, "to": to, "expires_at": until, "may_delegate": True}
    return token, "POST", "/grants", body, status


def join(member, group, status=204):
    return ADMIN, "PUT", f"/groups/{group}/members/{member}", None, status


def fill(token, entitlement, holder):
    """Returns how many grants were made, which is fewer than PER_ENTITLEMENT if memory is full."""
    def share(_):
        connection = connect()
        for made in range(PER_ENTITLEMENT // CALLERS):
            status, text = exchange(connection, *grant(token, entitlement, holder)[:-1])
            if status == 507:
                return made
            assert status == 201, (status, text)
        return PER_ENTITLEMENT // CALLERS

    with ThreadPoolExecutor(CALLERS) as pool:
        return sum(pool.map(share, range(CALLERS)))


def call_until_full(requests, is_keyed=False):
    """Sends the requests until one gets 507 `memory`, and returns the replies before that.

    It's several times as fast as `call_all`, for a directory of hundreds of thousands of rows.
    """
    requests, replies = enumerate(requests), {}

    async def share():
        nonlocal requests
        reader, writer = await asyncio.open_connection("127.0.0.1", PORT)
        while each := next(requests, None):
            number, (token, method, path, body, expected) = each
            text = json.dumps(body) if body else ""
            key = f"idempotency-key: {uuid.uuid4()}\r\n" if is_keyed else ""
            writer.write(f"{method} {path} HTTP/1.1\r\nhost: 127.0.0.1\r\nauthorization: Bearer {token}\r\n{key}"
                         f"content-type: application/json\r\ncontent-length: {len(text)}\r\n\r\n{text}".encode())
            head = await reader.readuntil(b"\r\n\r\n")
            status, size = int(head[9:12]), re.search(rb"content-length: (\d+)", head, re.I)
            reply = json.loads(await reader.readexactly(int(size[1]))) if size else None
            if status == expected:
                replies[number] = reply
            else:
                assert (status, reply["error"]) == (507, "memory"), (method, path, status, reply)
                requests = iter([])
        writer.close()

    async def run():
        await asyncio.gather(*[share() for _ in range(32)])

    asyncio.run(run())
    return [replies[number] for number in sorted(replies)]


def call_many(requests, is_keyed=False):
    """Sends the requests, which all have to be accepted, and returns the replies in order."""
    replies = call_until_full(requests, is_keyed)
    assert len(replies) == len(requests), f"memory was full after {len(replies)} of {len(requests)}"
    return replies


def add_person(name):
    return ADMIN, "POST", "/people", {"name": name}, 201


def add_group(name):
    return ADMIN, "POST", "/groups", {"name": name}, 201


def add_entitlement(name, owners):
    return ADMIN, "POST", "/entitlements", {"name": name, "owners": owners}, 201


def plain_grant(token, entitlement, to):
    """One that can't be delegated, and ends before those of `small_company` do."""
    return token, "POST", "/grants", {"entitlement": entitlement, "to": to, "expires_at": year(9038)}, 201


def year(number):
    return f"{number}-01-01T00:00:00Z"


def small_company():
    """Olga grants pay to managers, who are Ann and Sam. Ann grants it to Bo, and he to Cy.

    Returns their tokens by name, and the ids of the three grants.
    """
    names = ["olga", "ann", "sam", "bo", "cy"]
    tokens = {name: call(*add_person(name))["token"] for name in names}
    call_many([add_entitlement("pay", ["olga"]), add_group("managers")])
    call_many([join("ann", "managers"), join("sam", "managers")])
    return tokens, [call(*request)["id"] for request in [
        grant(tokens["olga"], "pay", "managers", until=year(9040)),
        grant(tokens["ann"], "pay", "bo", until=year(9039)),
        plain_grant(tokens["bo"], "pay", "cy"),
    ]]
