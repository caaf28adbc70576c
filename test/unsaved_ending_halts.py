#!/usr/bin/env python3
"""Tries to end a large run with too little memory for that, and then to destroy one of its items."""
import shutil
import time

from support.archive import (
    MAX_BATCH, add, add_due_box, approved, begin, call, finish, for_each, outcome, propose_run, running, stop_cleanly,
)

with running(STET_MEMORY="128M") as server:
    box, _ = add_due_box(MAX_BATCH + 1)
    run = approved(f"/runs/{propose_run(box)}")
    item = call("ann", "GET", "/disposals?limit=1")["items"][0]["id"]
    for_each(add, [add(None)] * 20_000)
    stop_cleanly(server)

endings = [
    ("ann", "POST", f"/records/{box}/events", {"trigger": "closed", "date": "2026-01-01"}),
    ("ann", "PUT", f"/records/{box}/title", {"title": "Crate"}),
    ("ann", "POST", f"{run}/withdraw", {"reason": "Not due"}),
    ("bo", "POST", f"{run}/reject", {"reason": "Not due"}),
]
unsaved = 0
for ending in endings:
    for waits_for_reply in [True, False]:
        shutil.rmtree("copy", ignore_errors=True)
        shutil.copytree("data", "copy")
        with running(STET_MEMORY="128M", DATA="copy"):
            request = begin(*ending)
            if waits_for_reply:
                status, _ = finish(request)
            else:
                time.sleep(0.05)
            refusal = outcome(finish(begin("al", "POST", f"/disposals/{item}/destroy")))
            if not waits_for_reply:
                status, _ = finish(request)

        print(ending[2], status, refusal, flush=True)
        assert refusal == (409, "closed") if status == 200 else refusal[0] == 507
        unsaved += status != 200
assert unsaved > 0, "memory was never too short"
