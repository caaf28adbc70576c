#!/usr/bin/env python3
"""Runs the largest move and disposal that the limits allow through the built server."""
from support.archive import (
    LONGEST_REASON, MAX_BATCH, add, add_chain, add_rule, approved, call, for_each, make_due, propose, read_all,
    running, stop_cleanly, timed,
)

with running():
    rule = add_rule(years=7)

    # With these, chain[1] is as large and as deep as a batch can be.
    chain = add_chain()
    leaves = for_each(add, [chain[-1]] * (MAX_BATCH - len(chain) + 1))
    collection, box = chain[:2]
    make_due(chain, rule)

    refusal = call("ann", "POST", "/disposals", {"record": collection}, 409)
    assert refusal["error"] == "too_many_records"

    # One move both rewrites every record and voids a proposal on each.
    for_each(propose, leaves)
    elsewhere = add(None)
    make_due([elsewhere], rule)
    timed("move and void", "ann", "PUT", f"/records/{box}/parent", {"parent": elsewhere})
    assert call("ann", "GET", "/disposals")["items"] == []

    as_destroyed = "d" * 500
    timed("retitle", "ann", "PUT", f"/records/{elsewhere}/title", {"title": as_destroyed})

    assert timed("search", "ann", "GET", "/schedule?due=false")["items"] == []
    disposal = timed("propose", "ann", "POST", "/disposals", {"record": box}, status=201)
    assert disposal["record_count"] == MAX_BATCH
    path = approved(f"/disposals/{disposal['id']}")

    hold = call("lee", "POST", "/holds", {"record": leaves[-1], "reason": LONGEST_REASON}, 201)["id"]
    assert call("ann", "POST", f"{path}/destroy", status=409)["error"] == "held"
    call("lee", "POST", f"/holds/{hold}/lift", {"reason": LONGEST_REASON})
    timed("destroy", "ann", "POST", f"{path}/destroy")

    # Every line's path starts with this container, however often it's corrected afterward.
    for_each(lambda n: call("ann", "PUT", f"/records/{elsewhere}/title", {"title": f"{n:0500}"}), range(1_000))

# It's really on the disk.
with running() as server:
    assert call("ann", "GET", f"/records/{leaves[-1]}")["destroyed_by"] == disposal["id"]
    assert [left["id"] for left in call("ann", "GET", "/schedule")["items"]] == [collection, elsewhere]
    timed("certificate", "ann", "GET", f"{path}/certificate?limit=500")
    assert [line["path"][0] for line in read_all(f"{path}/certificate")] == [as_destroyed] * MAX_BATCH
    stop_cleanly(server)
