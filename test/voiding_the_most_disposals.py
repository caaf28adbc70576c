#!/usr/bin/env python3
"""Proposes all that the built server will accept in one collection, and then corrects its event."""
from support.archive import (
    MAX_BATCH, add, add_chain, add_rule, approved, call, for_each, make_due, propose, running, send, timed,
)

with running():
    chain, elsewhere = add_chain(), add(None)
    collection = chain[0]
    for record in [collection, elsewhere]:
        make_due([record], add_rule(years=7))

    def try_proposing(_):
        return send("ann", "POST", "/disposals", {"record": add(chain[-1])})

    # Several callers race for the last places.
    replies = for_each(try_proposing, range(MAX_BATCH + 100))
    accepted = [reply["id"] for status, reply in replies if status == 201]
    refusals = [(status, reply["error"]) for status, reply in replies if status != 201]
    assert len(accepted) == MAX_BATCH and set(refusals) == {(409, "too_many_disposals")}

    # Another collection has its own limit, and ending a disposal makes room for one.
    unrelated = propose(elsewhere)
    call("ann", "POST", f"/disposals/{accepted[0]}/withdraw", {"reason": "Later"})
    path = approved(f"/disposals/{propose(add(chain[-1]))}")

    # The contract turns out not to have ended.
    timed("retract and void", "ann", "DELETE", f"/records/{collection}/events/closed")
    assert [left["id"] for left in call("ann", "GET", "/disposals")["items"]] == [unrelated]
    assert call("ann", "POST", f"{path}/destroy", status=409)["error"] == "closed"
