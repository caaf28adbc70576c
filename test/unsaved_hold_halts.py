#!/usr/bin/env python3
"""Fills the built server's storage with holds, to see that a refused hold still keeps its record."""
from support.archive import LONGEST_REASON, add_due_box, approved, call, propose, running, send


def try_hold(record):
    status, _ = send("lee", "POST", "/holds", {"record": record, "reason": LONGEST_REASON})
    assert status in (201, 507), status
    return status == 201


# Whether a destruction still fits depends on how many bytes are left.
for kilobytes in range(2048, 2058):
    data = f"data-{kilobytes}"
    with running(max_file_bytes=kilobytes * 1024, DATA=data):
        _, (folder, free, other) = add_due_box(3)
        disputed, undisputed = [approved(f"/disposals/{propose(record)}") for record in [folder, free]]
        assert not all(try_hold(other) for _ in range(2_000)), "storage never filled"
        try_hold(folder)
        call("ann", "POST", f"{disputed}/destroy", status=507)

    with running(DATA=data):
        assert call("ann", "GET", f"/records/{folder}")["destroyed_by"] is None
        call("ann", "POST", f"{undisputed}/destroy")
