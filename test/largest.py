#!/usr/bin/env python3
"""Runs the largest move and disposal that the limits allow through the built server."""
import http.client
import json
import os
import subprocess
import threading
import time
from concurrent.futures import ThreadPoolExecutor

MAX_BATCH, MAX_DEPTH, LONGEST_TITLE = 10_000, 32, "t" * 500
ROLES = {"ann": 1, "bo": 2, "cy": 2, "lee": 4}

per_thread = threading.local()


def start():
    env = {**os.environ, "TOKENS": "tokens"}
    started = subprocess.Popen([os.environ["PROGRAM"]], env=env, stdout=subprocess.PIPE, stderr=log)
    assert started.stdout.readline(), "the server didn't start"
    per_thread.connection = None
    return started


def call(who, method, path, body=None, status=200):
    if getattr(per_thread, "connection", None) is None:
        per_thread.connection = http.client.HTTPConnection("127.0.0.1", int(os.environ["PORT"]))
    headers = {"Authorization": f"Bearer [REDACTED]{who}", "Content-Type": "application/json"}
    per_thread.connection.request(method, path, body and json.dumps(body).encode(), headers)
    reply = per_thread.connection.getresponse()
    text = reply.read()
    assert reply.status == status, (method, path, reply.status, text)
    return json.loads(text)


def timed(name, *request, **expected):
    began = time.monotonic()
    reply = call(*request, **expected)
    print(f"{name}: {time.monotonic() - began:.2f} s", flush=True)
    return reply


def add(parent):
    return call("ann", "POST", "/records", {"title": LONGEST_TITLE, "parent": parent}, 201)["id"]


def propose(record):
    return call("ann", "POST", "/disposals", {"record": record}, 201)["id"]


def for_each(action, items):
    with ThreadPoolExecutor(16) as pool:
        return list(pool.map(action, items))


def build():
    """Returns a chain of containers, and the records that fill its innermost one. With those,
    chain[1] is as large and as deep as a batch can be."""
    chain = [add(None)]
    while len(chain) < MAX_DEPTH - 1:
        chain.append(add(chain[-1]))
    return chain, for_each(add, [chain[-1]] * (MAX_BATCH - len(chain) + 1))


def make_due(records, rule):
    call("ann", "PUT", f"/records/{records[0]}/rule", {"rule": rule})
    for record in records:
        call("ann", "POST", f"/records/{record}/events", {"trigger": "closed", "date": "2001-01-01"})


with open("tokens", "w") as tokens:
    tokens.writelines(f"{name} {role} [REDACTED]{name}\n" for name, role in ROLES.items())

log = open("server.log", "w")
server = start()
try:
    terms = {"name": LONGEST_TITLE, "trigger": "closed", "period": {"years": 7}}
    rule = call("ann", "POST", "/rules", terms, 201)["id"]
    chain, leaves = build()
    collection, box = chain[:2]
    make_due(chain, rule)

    refusal = call("ann", "POST", "/disposals", {"record": collection}, 409)
    assert refusal["error"] == "too_many_records"

    # One move both rewrites every record and voids a proposal on each.
    for_each(propose, leaves)
    elsewhere = add(None)
    make_due([elsewhere], rule)
    timed("move and void", "ann", "PUT", f"/records/{box}/parent", {"parent": elsewhere})
    assert call("ann", "GET", "/disposals")["items"] == []

    assert timed("search", "ann", "GET", "/schedule?due=false")["items"] == []
    disposal = timed("propose", "ann", "POST", "/disposals", {"record": box}, status=201)
    assert disposal["record_count"] == MAX_BATCH
    path = f"/disposals/{disposal['id']}"
    for approver in ["bo", "cy"]:
        call(approver, "POST", f"{path}/approve")

    reason = "r" * 2000
    hold = call("lee", "POST", "/holds", {"record": leaves[-1], "reason": reason}, 201)["id"]
    assert call("ann", "POST", f"{path}/destroy", status=409)["error"] == "held"
    call("lee", "POST", f"/holds/{hold}/lift", {"reason": reason})
    timed("destroy", "ann", "POST", f"{path}/destroy")

    # It's really on the disk.
    server.kill()
    server.wait()
    server = start()
    assert call("ann", "GET", f"/records/{leaves[-1]}")["destroyed_by"] == disposal["id"]
    assert [left["id"] for left in call("ann", "GET", "/schedule")["items"]] == [collection, elsewhere]

    server.terminate()
    assert server.wait(30) == 0, "the server didn't stop cleanly"
finally:
    server.kill()
