#!/usr/bin/env python3
"""Proposes a run on the built server that takes over 10 s, while a hold is waiting."""
from support.archive import MAX_BATCH, add, add_due_box, on_busy_machine, outcome, running

with running() as server:
    box, _ = add_due_box(MAX_BATCH + 1)
    proposal = ("ann", "POST", "/runs", {"name": "Spring", "within": box})
    hold = ("lee", "POST", "/holds", {"record": add(None), "reason": "Suit"})
    replies = on_busy_machine(server, proposal, [hold])
    assert [outcome(reply) for reply in replies] == [(201, None)] * 2, replies
