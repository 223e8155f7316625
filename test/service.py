"""Starts the built server and calls it, for the scripts beside this file."""
import asyncio, http.client, json, os, re, shutil, subprocess, tempfile, time, uuid
from api import (ADMIN, MAX_GRANTS, add_entitlement, add_group, add_person, delegable_grant, get,
                 grant, join, year)

PORT = int(os.environ["PORT"])
PLENTY = MAX_GRANTS - 8  # This leaves room for the grants that are the others' sources.
TIMEOUT = 60  # seconds, for each request
LONGEST = 64  # bytes, for a name


class Server:
    """The built server, which runs for as long as a `with` block does. It starts with no data."""

    def __init__(self, memory_mb=None):
        self.settings = {"STET_MEMORY": f"{memory_mb}M"} if memory_mb else {}

    def __enter__(self):
        self.data = tempfile.mkdtemp(dir=".")
        self.start()
        return self

    def __exit__(self, *_):
        self.kill()
        shutil.rmtree(self.data)

    def start(self, data=None):
        env = dict(os.environ, ADMIN_TOKENS="root:" + ADMIN, DATA=data or self.data, **self.settings)
        self.process = subprocess.Popen([os.environ["PROGRAM"]], env=env, stdout=subprocess.PIPE,
                                        stderr=open("server.log", "a"))
        assert self.process.stdout.readline(), "the server didn't start"

    def kill(self):
        self.process.kill()
        self.process.wait()

    def restart(self):
        self.kill()
        self.start()

    def cpu_seconds(self):
        with open(f"/proc/{self.process.pid}/stat") as stat:
            user, system = stat.read().rsplit(")", 1)[1].split()[11:13]
        return (int(user) + int(system)) / os.sysconf("SC_CLK_TCK")


def connect():
    return http.client.HTTPConnection("127.0.0.1", PORT, timeout=TIMEOUT)


def headers_of(request, is_keyed):
    headers = {"authorization": "Bearer " + request.token, "content-type": "application/json"}
    return {**headers, "idempotency-key": str(uuid.uuid4())} if is_keyed else headers


def body_of(request):
    return "" if request.body is None else json.dumps(request.body)


def exchange(request, connection=None, is_keyed=False):
    """Returns the reply's status and its bytes, whatever they are."""
    connection = connection or connect()
    connection.request(request.method, request.path, body_of(request) or None, headers_of(request, is_keyed))
    response = connection.getresponse()
    return response.status, response.read()


def check_is_for_memory(request, status, text):
    assert status == 507 and json.loads(text)["error"] == "memory", (request, status, text[:300])


def call_unless_full(request, is_keyed=False):
    """Returns the reply, or None if it's refused for memory. Nothing else may go wrong."""
    status, text = exchange(request, is_keyed=is_keyed)
    if status == request.status:
        return json.loads(text)
    check_is_for_memory(request, status, text)


def send(request, connection=None):
    """Returns the reply, which has to have the request's status."""
    status, text = exchange(request, connection)
    assert status == request.status, (request, status, text[:300])
    return json.loads(text) if text else None


def call(request):
    """Sends one request, and prints how long it took."""
    began = time.monotonic()
    reply = send(request)
    print(f"{time.monotonic() - began:6.3f} s  {request.method} {request.path} {request.status}")
    return reply


def call_within(seconds, server, request):
    """It counts the server's CPU time, since other scripts are competing for the machine."""
    before = server.cpu_seconds()
    reply = call(request)
    assert server.cpu_seconds() - before < seconds, f"{request.path} took over {seconds} s"
    return reply


def call_until_full(requests, is_keyed=False, callers=32):
    """Sends the requests from several callers at once, each of whom stops at a 507 `memory`.

    Returns the other replies, in order. It writes its own HTTP, which is several times as fast as
    `http.client`, for a directory of hundreds of thousands of rows.
    """
    requests, replies = enumerate(requests), {}

    async def share():
        reader, writer = await asyncio.open_connection("127.0.0.1", PORT)
        for number, request in requests:
            body = body_of(request)
            headers = "".join(f"{name}: {value}\r\n" for name, value in headers_of(request, is_keyed).items())
            writer.write(f"{request.method} {request.path} HTTP/1.1\r\nhost: 127.0.0.1\r\n{headers}"
                         f"content-length: {len(body)}\r\n\r\n{body}".encode())
            async with asyncio.timeout(TIMEOUT):
                head = await reader.readuntil(b"\r\n\r\n")
            status, size = int(head[9:12]), re.search(rb"content-length: (\d+)", head, re.I)
            text = await reader.readexactly(int(size[1])) if size else b""
            if status != request.status:
                check_is_for_memory(request, status, text)
                break
            replies[number] = json.loads(text) if text else None
        writer.close()

    async def run():
        await asyncio.gather(*[share() for _ in range(callers)])

    asyncio.run(run())
    return [replies[number] for number in sorted(replies)]


def call_many(requests, is_keyed=False, callers=32):
    """Sends the requests, which all have to be accepted, and returns the replies in order."""
    replies = call_until_full(requests, is_keyed, callers)
    assert len(replies) == len(requests), f"memory was full after {len(replies)} of {len(requests)}"
    return replies


def padded(name, size=LONGEST):
    return name.ljust(size, "-")


def hire(names):
    """Returns their tokens, in order."""
    return [reply["token"] for reply in call_many([add_person(name) for name in names])]


def add_group_of(members, name):
    call_many([add_group(name)])
    call_many([join(member, name) for member in members])


def holdings(token):
    return call(get(token, "/me/access"))["holds"]


COMPANY_END = year(9038)  # No grant of `small_company` ends before this.


def small_company(name_size=0):
    """Olga grants pay to managers, who are Ann and Sam. Ann grants it to Bo, and he to Cy.

    The people's names and the entitlement's are padded to that size. Returns the people's tokens by
    their short names, and the ids of the three grants.
    """
    short_names = ["olga", "ann", "sam", "bo", "cy"]
    olga, ann, sam, bo, cy, pay = [padded(name, name_size) for name in short_names + ["pay"]]
    tokens = dict(zip(short_names, hire([olga, ann, sam, bo, cy])))
    call(add_entitlement(pay, [olga]))
    add_group_of([ann, sam], "managers")
    return tokens, [call(request)["id"] for request in [
        delegable_grant(tokens["olga"], pay, "managers", until=year(9040)),
        delegable_grant(tokens["ann"], pay, bo, until=year(9039)),
        grant(tokens["bo"], pay, cy, until=COMPANY_END),
    ]]
