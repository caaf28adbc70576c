#!/usr/bin/env python3
"""Proposes all that the built server will accept in one collection, and then corrects its event."""
from support.archive import add, add_chain, add_rule, call, for_each, make_due, send, start, timed

server = start()
try:
    chain = add_chain()
    collection = chain[0]
    make_due([collection], add_rule(years=7))

    def try_proposing(_):
        return send("ann", "POST", "/disposals", {"record": add(chain[-1])})

    replies = []
    while len(replies) < 60_000 and all(status == 201 for status, _ in replies):
        replies += for_each(try_proposing, range(500))

    path = f"/disposals/{replies[0][1]['id']}"
    for approver in ["bo", "cy"]:
        call(approver, "POST", f"{path}/approve")

    # The contract turns out not to have ended.
    timed("retract and void", "ann", "DELETE", f"/records/{collection}/events/closed")
    assert call("ann", "GET", "/disposals")["items"] == []
    assert call("ann", "POST", f"{path}/destroy", status=409)["error"] == "closed"
finally:
    server.kill()
