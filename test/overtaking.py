#!/usr/bin/env python3
"""Sends holds to the built server, and then a request to destroy, to see that the holds go first."""
import time

from support.archive import (
    MAX_BATCH, add, add_due_box, approved, begin, call, finish, outcome, propose, propose_run, start,
)


def signed_for(count, as_run):
    """Returns due folders, and the paths that would destroy them."""
    box, folders = add_due_box(count)
    if not as_run:
        return folders, [approved(f"/disposals/{propose(folder)}") for folder in folders]
    # This one isn't due, so each of the others is an item.
    call("ann", "POST", f"/records/{add(box)}/events", {"trigger": "closed", "date": "2025-01-01"})
    return folders, [approved(f"/runs/{propose_run(box)}")]


def race(count, as_run):
    folders, paths = signed_for(count, as_run)
    long_write = begin("ann", "POST", "/runs", {"name": "Spring", "within": elsewhere})
    time.sleep(0.1)
    holds = [begin("lee", "POST", "/holds", {"record": folder, "reason": "Suit"}) for folder in folders]
    time.sleep(0.2)
    destructions = [begin("al", "POST", f"{path}/destroy") for path in paths]

    outcomes = [outcome(finish(request)) for request in holds + destructions]
    assert outcomes == [(201, None)] * count + [(409, "held")] * len(paths), outcomes
    status, run = finish(long_write)
    assert status == 201, run
    call("ann", "POST", f"/runs/{run['id']}/withdraw", {"reason": "Later"})


server = start()
try:
    elsewhere, _ = add_due_box(MAX_BATCH + 1)
    for count in [3, 8]:
        for as_run in [True, False]:
            race(count, as_run)
finally:
    server.kill()
