#!/usr/bin/env python3
"""Fills the built server's memory, to see that destruction stops before holds do."""
from support.archive import (
    LONGEST_REASON, LONGEST_TITLE, add, add_chain, add_rule, approved, call, for_each, make_due, propose, running,
    send, stop_cleanly,
)


def repeat_until_full(who, path, body):
    for _ in range(2_000):
        statuses = set(for_each(lambda _: send(who, "POST", path, body)[0], range(100)))
        assert statuses <= {201, 507}, statuses
        if statuses == {507}:
            return
    raise AssertionError("memory never filled")


with running(STET_MEMORY="100M") as server:
    chain = add_chain()
    make_due(chain[:1], add_rule(years=7))
    disputed, other = add(chain[-1]), add(chain[-1])
    path = f"/disposals/{propose(other)}"

    # However much the archivists have filed, there's room for the largest holds, and to sign off.
    repeat_until_full("ann", "/records", {"title": LONGEST_TITLE, "parent": chain[-1]})
    largest_hold = {"record": disputed, "reason": LONGEST_REASON}
    for _ in range(100):
        call("lee", "POST", "/holds", largest_hold, 201)
    approved(path)

    repeat_until_full("lee", "/holds", largest_hold)
    call("ann", "POST", f"{path}/destroy", status=507)
    stop_cleanly(server)

with running(STET_MEMORY="200M"):
    call("ann", "POST", f"{path}/destroy")
