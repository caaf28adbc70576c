#!/usr/bin/env python3
"""Tries to move a box that's one record too large, to see that a hold on it is named first."""
from support.archive import MAX_BATCH, add, add_due_box, call, outcome, running, send

with running():
    box, _ = add_due_box(MAX_BATCH)
    move = ("ann", "PUT", f"/records/{box}/parent", {"parent": add(None)})
    assert outcome(send(*move)) == (409, "too_many_records")

    call("lee", "POST", "/holds", {"record": box, "reason": "Suit"}, 201)
    assert outcome(send(*move)) == (409, "held")
    assert call("ann", "GET", f"/records/{box}")["parent"] is None
