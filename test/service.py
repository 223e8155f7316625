"""Starts the built server and calls it, for the scripts beside this file."""
import asyncio, http.client, json, os, re, shutil, subprocess, tempfile, time, uuid

ADMIN = "a-token-for-this-script-only"
EXPIRY = "9999-01-01T00:00:00Z"
PORT = int(os.environ["PORT"])
MAX_GRANTS = 50_000  # that one entitlement may have in force
PLENTY = MAX_GRANTS - 8  # This leaves room for the grants that are the others' sources.
TIMEOUT = 60


class Server:
    """The built server, which runs for as long as a `with` block does. It starts with no data."""

    def __init__(self, memory_mb=None):
        self.settings = {"STET_MEMORY": f"{memory_mb}M"} if memory_mb else {}

    def __enter__(self):
        self.data = tempfile.mkdtemp(dir=".")
        self.start()
        return self

    def __exit__(self, *_):
        self.kill()
        shutil.rmtree(self.data)

    def start(self, data=None):
        env = dict(os.environ, ADMIN_TOKENS="root:" + ADMIN, DATA=data or self.data, **self.settings)
        self.process = subprocess.Popen([os.environ["PROGRAM"]], env=env, stdout=subprocess.PIPE,
                                        stderr=open("server.log", "a"))
        assert self.process.stdout.readline(), "the server didn't start"

    def kill(self):
        self.process.kill()
        self.process.wait()

    def restart(self):
        self.kill()
        self.start()

    def cpu_seconds(self):
        with open(f"/proc/{self.process.pid}/stat") as stat:
            user, system = stat.read().rsplit(")", 1)[1].split()[11:13]
        return (int(user) + int(system)) / os.sysconf("SC_CLK_TCK")


def connect():
    return http.client.HTTPConnection("127.0.0.1", PORT, timeout=TIMEOUT)


def exchange(connection, token, method, path, body, key=None):
    headers = {"authorization": "Bearer " + token, "content-type": "application/json"}
    if key:
        headers["idempotency-key"] = key
    connection.request(method, path, body and json.dumps(body), headers)
    response = connection.getresponse()
    return response.status, response.read()


def send(connection, token, method, path, body, expected):
    status, text = exchange(connection, token, method, path, body)
    assert status == expected, (method, path, status, text[:300])
    return json.loads(text) if text else None


def call(*request):
    """Sends one request, and prints how long it took."""
    began = time.monotonic()
    reply = send(connect(), *request)
    print(f"{time.monotonic() - began:6.3f} s  {request[1]} {request[2]} {request[4]}")
    return reply


def call_within(seconds, server, *request):
    """It counts the server's CPU time, since other scripts are competing for the machine."""
    before = server.cpu_seconds()
    reply = call(*request)
    assert server.cpu_seconds() - before < seconds, f"{request[2]} took over {seconds} s"
    return reply


def grant(token, entitlement, to, status=201, until=EXPIRY):
    body = {"entitlement": entitlement, "to": to, "expires_at": until, "may_delegate": True}
    return token, "POST", "/grants", body, status


def join(member, group, status=204):
    return ADMIN, "PUT", f"/groups/{group}/members/{member}", None, status


def call_until_full(requests, is_keyed=False, callers=32):
    """Sends the requests from several callers at once, each of whom stops at a 507 `memory`.

    Returns the other replies, in order. It writes its own HTTP, which is several times as fast as
    `http.client`, for a directory of hundreds of thousands of rows.
    """
    requests, replies = enumerate(requests), {}

    async def share():
        reader, writer = await asyncio.open_connection("127.0.0.1", PORT)
        for number, (token, method, path, body, expected) in requests:
            text = json.dumps(body) if body else ""
            key = f"idempotency-key: {uuid.uuid4()}\r\n" if is_keyed else ""
            writer.write(f"{method} {path} HTTP/1.1\r\nhost: 127.0.0.1\r\nauthorization: Bearer {token}\r\n{key}"
                         f"content-type: application/json\r\ncontent-length: {len(text)}\r\n\r\n{text}".encode())
            async with asyncio.timeout(TIMEOUT):
                head = await reader.readuntil(b"\r\n\r\n")
            status, size = int(head[9:12]), re.search(rb"content-length: (\d+)", head, re.I)
            reply = json.loads(await reader.readexactly(int(size[1]))) if size else None
            if status == expected:
                replies[number] = reply
            else:
                assert (status, reply["error"]) == (507, "memory"), (method, path, status, reply)
                break
        writer.close()

    async def run():
        await asyncio.gather(*[share() for _ in range(callers)])

    asyncio.run(run())
    return [replies[number] for number in sorted(replies)]


def call_many(requests, is_keyed=False, callers=32):
    """Sends the requests, which all have to be accepted, and returns the replies in order."""
    replies = call_until_full(requests, is_keyed, callers)
    assert len(replies) == len(requests), f"memory was full after {len(replies)} of {len(requests)}"
    return replies


def add_person(name):
    return ADMIN, "POST", "/people", {"name": name}, 201


def add_group(name):
    return ADMIN, "POST", "/groups", {"name": name}, 201


def add_entitlement(name, owners):
    return ADMIN, "POST", "/entitlements", {"name": name, "owners": owners}, 201


def plain_grant(token, entitlement, to):
    """One that can't be delegated, and ends before those of `small_company` do."""
    return token, "POST", "/grants", {"entitlement": entitlement, "to": to, "expires_at": year(9038)}, 201


def year(number):
    return f"{number}-01-01T00:00:00Z"


def small_company():
    """Olga grants pay to managers, who are Ann and Sam. Ann grants it to Bo, and he to Cy.

    Returns their tokens by name, and the ids of the three grants.
    """
    names = ["olga", "ann", "sam", "bo", "cy"]
    tokens = {name: call(*add_person(name))["token"] for name in names}
    call_many([add_entitlement("pay", ["olga"]), add_group("managers")])
    call_many([join("ann", "managers"), join("sam", "managers")])
    return tokens, [call(*request)["id"] for request in [
        grant(tokens["olga"], "pay", "managers", until=year(9040)),
        grant(tokens["ann"], "pay", "bo", until=year(9039)),
        plain_grant(tokens["bo"], "pay", "cy"),
    ]]
