"""What the scripts share: the built server, its people, and their usual requests."""
import http.client
import json
import os
import resource
import signal
import subprocess
import threading
import time
from concurrent.futures import ThreadPoolExecutor
from contextlib import contextmanager

MAX_BATCH, MAX_DEPTH, LONGEST_TITLE, LONGEST_REASON = 10_000, 32, "t" * 500, "r" * 2000
ROLES = {"ann": 1, "al": 1, "bo": 2, "cy": 2, "lee": 4}

per_thread = threading.local()


@contextmanager
def running(name_suffix="", max_file_bytes=None, **settings):
    """Runs the server, and kills it as the block ends. The next block finds its data as after a crash."""
    with open("tokens", "w", encoding="utf-8") as tokens:
        tokens.writelines(f"{name}{name_suffix} {role} [REDACTED]{name}\n" for name, role in ROLES.items())
    env = {**os.environ, "TOKENS": "tokens", **settings}
    with open("server.log", "a") as log:
        server = subprocess.Popen([os.environ["PROGRAM"]], env=env, stdout=subprocess.PIPE, stderr=log)
    try:
        assert server.stdout.readline(), "the server didn't start"
        if max_file_bytes:
            resource.prlimit(server.pid, resource.RLIMIT_FSIZE, (max_file_bytes, max_file_bytes))
        per_thread.connection = None
        yield server
    finally:
        server.kill()
        server.wait()


def stop_cleanly(server):
    server.terminate()
    assert server.wait(30) == 0, "the server didn't stop cleanly"


def connect():
    return http.client.HTTPConnection("127.0.0.1", int(os.environ["PORT"]))


def begin(who, method, path, body=None, connection=None):
    """Sends a request in full, on a new connection unless it's given one. Pass the result to `finish`."""
    connection = connection or connect()
    headers = {"Authorization": f"Bearer [REDACTED]{who}", "Content-Type": "application/json"}
    connection.request(method, path, body and json.dumps(body).encode(), headers)
    return connection


def finish(connection):
    """Returns the reply's status and its body."""
    reply = connection.getresponse()
    return reply.status, json.loads(reply.read())


def send(who, method, path, body=None):
    if getattr(per_thread, "connection", None) is None:
        per_thread.connection = connect()
    return finish(begin(who, method, path, body, per_thread.connection))


def outcome(reply):
    """A reply's status, and its error code if it's a refusal."""
    status, body = reply
    return status, body.get("error")


def call(who, method, path, body=None, status=200):
    given, reply = send(who, method, path, body)
    assert given == status, (method, path, given, reply)
    return reply


def on_busy_machine(server, long_request, others):
    """Makes a request last over 10 s, by pausing the server, while others wait. Returns every reply."""
    requests = [begin(*long_request)]
    time.sleep(0.1)
    requests += [begin(*other) for other in others]
    time.sleep(0.1)
    server.send_signal(signal.SIGSTOP)
    time.sleep(10)
    server.send_signal(signal.SIGCONT)
    return [finish(request) for request in requests]


def timed(name, *request, **expected):
    began = time.monotonic()
    reply = call(*request, **expected)
    print(f"{name}: {time.monotonic() - began:.2f} s", flush=True)
    return reply


def read_all(path):
    """Returns the items on all of a list's pages."""
    items, cursor = [], ""
    while cursor is not None:
        page = call("ann", "GET", f"{path}?limit=500&from={cursor}")
        items += page["items"]
        cursor = page["next"]
    return items


def add(parent, title=LONGEST_TITLE):
    return call("ann", "POST", "/records", {"title": title, "parent": parent}, 201)["id"]


def propose(record):
    return call("ann", "POST", "/disposals", {"record": record}, 201)["id"]


def propose_run(within):
    return call("ann", "POST", "/runs", {"name": "Spring", "within": within}, 201)["id"]


def approved(path):
    """Gives a disposal or a run both of its approvals, and returns its path."""
    for approver in ["bo", "cy"]:
        call(approver, "POST", f"{path}/approve")
    return path


def for_each(action, items):
    with ThreadPoolExecutor(16) as pool:
        return list(pool.map(action, items))


def add_chain():
    """Returns nested containers, from the outermost inward, with room for just one more level."""
    chain = [add(None)]
    while len(chain) < MAX_DEPTH - 1:
        chain.append(add(chain[-1]))
    return chain


def add_rule(years):
    terms = {"name": LONGEST_TITLE, "trigger": "closed", "period": {"years": years}}
    return call("ann", "POST", "/rules", terms, 201)["id"]


def make_due(records, rule):
    call("ann", "PUT", f"/records/{records[0]}/rule", {"rule": rule})
    for record in records:
        call("ann", "POST", f"/records/{record}/events", {"trigger": "closed", "date": "2001-01-01"})


def add_due_box(size):
    """Returns a box that's due, and the folders in it."""
    box = add(None)
    make_due([box], add_rule(years=7))
    return box, for_each(lambda _: add(box, "Folder"), range(size))
