#!/usr/bin/env python3
"""Sends holds to the built server, and then a request to destroy, to see that the holds go first."""
import random
import time

from support.archive import (
    MAX_BATCH, add, add_due_box, approved, begin, call, connect, finish, outcome, propose, propose_run, running,
)


def signed_for(count, as_run):
    """Returns due folders, and the paths that would destroy them."""
    box, folders = add_due_box(count)
    if not as_run:
        return folders, [approved(f"/disposals/{propose(folder)}") for folder in folders]
    # This one isn't due, so each of the others is an item.
    call("ann", "POST", f"/records/{add(box)}/events", {"trigger": "closed", "date": "2025-01-01"})
    return folders, [approved(f"/runs/{propose_run(box)}")]


def race(count, as_run, is_busy, gap, reuses_connection):
    folders, paths = signed_for(count, as_run)

    # The server reads a connection that it already has sooner than a new one.
    connections = [connect() for _ in paths]
    if reuses_connection:
        for connection in connections:
            finish(begin("al", "GET", "/runs?limit=1", connection=connection))

    if is_busy:
        long_write = begin("ann", "POST", "/runs", {"name": "Spring", "within": elsewhere})
        time.sleep(0.1)
    holds = [begin("lee", "POST", "/holds", {"record": folder, "reason": "Suit"}) for folder in folders]
    if gap:
        time.sleep(gap)
    destructions = [begin("al", "POST", f"{path}/destroy", None, on) for path, on in zip(paths, connections)]

    outcomes = [outcome(finish(request)) for request in holds + destructions]
    tried = (count, as_run, is_busy, gap, reuses_connection)
    assert outcomes == [(201, None)] * count + [(409, "held")] * len(paths), (tried, outcomes)
    if is_busy:
        status, run = finish(long_write)
        assert status == 201, run
        call("ann", "POST", f"/runs/{run['id']}/withdraw", {"reason": "Later"})


with running():
    elsewhere, _ = add_due_box(MAX_BATCH + 1)
    for count in [3, 8]:
        for as_run in [True, False]:
            race(count, as_run, is_busy=True, gap=0.2, reuses_connection=False)

    # However many holds there are, and however little they're ahead.
    draw = random.Random(1)
    for number in range(120):
        race(
            count=draw.randint(1, 12),
            as_run=draw.random() < 0.5,
            is_busy=number % 30 == 0,
            gap=draw.choice([0, 0, 0.001]),
            reuses_connection=draw.random() < 0.5,
        )
