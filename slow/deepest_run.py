#!/usr/bin/env python3
"""Takes the largest and deepest run, with the longest texts, through each of its routes.

The gate doesn't run this. After `stet build`, run it in an empty folder, with PROGRAM set to the
built server's path and PORT to a free port.
"""
import os
import sys

sys.path.insert(0, os.path.join(os.path.dirname(__file__), "..", "test"))
from support.archive import (
    LONGEST_REASON, LONGEST_TITLE, MAX_BATCH, add, add_chain, add_rule, call, for_each, make_due, read_all, running,
    timed,
)

LONGEST_NAME_SUFFIX = "é" * 126
ALL_DONE = {"done": MAX_BATCH, "skipped": {}}

with running(name_suffix=LONGEST_NAME_SUFFIX):
    chain = add_chain()
    make_due(chain, add_rule(years=7))
    papers = sorted(for_each(add, [chain[-1]] * (MAX_BATCH + 1)))[:MAX_BATCH]

    def approved_run():
        run = timed("propose", "ann", "POST", "/runs", {"name": LONGEST_TITLE, "within": chain[0]}, status=201)
        path = f"/runs/{run['id']}"
        for approver in ["bo", "cy"]:
            assert timed("approve", approver, "POST", f"{path}/approve") == ALL_DONE
        return path

    for who, verb in [("bo", "reject"), ("ann", "withdraw")]:
        assert timed(verb, who, "POST", f"{approved_run()}/{verb}", {"reason": LONGEST_REASON}) == ALL_DONE

    path = approved_run()
    timed("void", "ann", "POST", f"/records/{chain[0]}/events", {"trigger": "closed", "date": "2002-01-01"})
    assert call("ann", "GET", path)["statuses"]["voided"] == MAX_BATCH

    path = approved_run()
    timed("retitle", "ann", "PUT", f"/records/{chain[-1]}/title", {"title": "Mistaken"})
    assert call("ann", "GET", path)["statuses"]["voided"] == MAX_BATCH
    call("ann", "PUT", f"/records/{chain[-1]}/title", {"title": LONGEST_TITLE})

    path = approved_run()
    timed("list", "ann", "GET", f"{path}/records?limit=500")
    assert [line["record"] for line in read_all(f"{path}/records")] == papers
    assert timed("destroy", "ann", "POST", f"{path}/destroy") == ALL_DONE

    # Each title in each line's path now has to come from the history.
    for number in range(100):
        for container in chain:
            call("ann", "PUT", f"/records/{container}/title", {"title": f"{number:0500}"})

with running(name_suffix=LONGEST_NAME_SUFFIX):
    timed("certificate", "ann", "GET", f"{path}/certificate?limit=500")
    lines = read_all(f"{path}/certificate")
    assert [line["record"] for line in lines] == papers
    assert all(line["path"] == [LONGEST_TITLE] * len(chain) for line in lines)
