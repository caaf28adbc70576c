#!/usr/bin/env python3
"""Makes each request on a run take over 10 s, while every kind of write is waiting.

The gate doesn't run this. Run it as deepest_run.py says.
"""
import os
import sys

sys.path.insert(0, os.path.join(os.path.dirname(__file__), "..", "test"))
from support.archive import MAX_BATCH, add_due_box, approved, call, on_busy_machine, propose, propose_run, running


def unrelated_writes():
    _, (held, unheld, corrected, due, pending, signed) = add_due_box(6)
    hold = call("lee", "POST", "/holds", {"record": unheld, "reason": "Suit"}, 201)["id"]
    return [
        ("lee", "POST", "/holds", {"record": held, "reason": "Suit"}),
        ("lee", "POST", f"/holds/{hold}/lift", {"reason": "Settled"}),
        ("al", "PUT", f"/records/{corrected}/title", {"title": "Letters"}),
        ("al", "POST", "/records", {"title": "Letters"}),
        ("al", "POST", "/runs", {"name": "Fall", "within": due}),
        ("bo", "POST", f"/disposals/{propose(pending)}/approve"),
        ("al", "POST", approved(f"/disposals/{propose(signed)}") + "/destroy"),
    ]


def slowly(*request):
    replies = on_busy_machine(server, request, unrelated_writes())
    assert all(status in (200, 201) for status, _ in replies), (request, replies)
    return replies[0][1]


with running() as server:
    box, _ = add_due_box(MAX_BATCH + 1)
    for who, verb in [("bo", "reject"), ("ann", "withdraw")]:
        assert slowly(who, "POST", f"/runs/{propose_run(box)}/{verb}", {"reason": "Later"})["done"] == MAX_BATCH

    path = "/runs/" + slowly("ann", "POST", "/runs", {"name": "Spring", "within": box})["id"]
    for who, verb in [("bo", "approve"), ("cy", "approve"), ("ann", "destroy")]:
        assert slowly(who, "POST", f"{path}/{verb}")["done"] == MAX_BATCH
