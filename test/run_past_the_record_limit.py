#!/usr/bin/env python3
"""Disposes of a box that's too large for one run through the built server, and times that."""
import time

from support.archive import MAX_BATCH, add, add_rule, call, for_each, read_all, running, timed


def within_10_seconds(*request, **expected):
    began = time.monotonic()
    reply = timed(*request, **expected)
    assert time.monotonic() - began < 10, f"{request[0]} was too slow"
    return reply


with running():
    box = add(None)
    call("ann", "PUT", f"/records/{box}/rule", {"rule": add_rule(years=7)})
    call("ann", "POST", f"/records/{box}/events", {"trigger": "closed", "date": "2015-06-30"})
    papers = sorted(for_each(add, [box] * (MAX_BATCH + 1)))

    proposal = {"name": "Spring", "within": box}
    run = within_10_seconds("propose", "ann", "POST", "/runs", proposal, status=201)
    assert (run["statuses"]["pending"], run["record_count"], run["left_out"]) == (MAX_BATCH, MAX_BATCH, 2)
    path = f"/runs/{run['id']}"
    assert [line["record"] for line in read_all(f"{path}/records")] == papers[:MAX_BATCH]

    # The last paper could be proposed, but for the limit on open disposals.
    assert call("ann", "POST", "/runs", proposal, 409)["error"] == "nothing_to_propose"

    for who, verb in [("bo", "approve"), ("cy", "approve"), ("ann", "destroy")]:
        assert within_10_seconds(verb, who, "POST", f"{path}/{verb}") == {"done": MAX_BATCH, "skipped": {}}
    assert [line["record"] for line in read_all(f"{path}/certificate")] == papers[:MAX_BATCH]

    run = call("ann", "POST", "/runs", proposal, 201)
    assert (run["statuses"]["pending"], run["record_count"], run["left_out"]) == (1, 2, 0)
    assert [line["record"] for line in read_all(f"/runs/{run['id']}/records")] == [box, papers[-1]]
