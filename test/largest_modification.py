#!/usr/bin/env python3
"""Modifies the largest approval that the limits allow, through the built server."""
from largest import FEATURES, change, draft_largest, timed, with_server


def run():
    draft_largest()
    issued = change("POST", "approval", status=201)

    # With one feature fewer, the row of every clause is inherited and then changed.
    modification = {"reference": "m" * 500, "features": FEATURES[1:]}
    draft = timed("POST", "/applications/1/modifications", modification, 201)["draft"]
    assert len(draft["conditions"]) == 1200 and draft["changes"] == []

    # Moving the last condition to the top changes every number.
    last = draft["conditions"][-1]["key"]
    change("PATCH", "conditions/c0", {"position": 1}, application=2)
    draft = change("PATCH", f"conditions/{last}", {"position": 0}, application=2)["draft"]
    assert [entry["kind"] for entry in draft["changes"]] == ["renumbered"] * 1200

    approval = change("POST", "approval", status=201, application=2)
    assert approval["draft"]["changes"] == draft["changes"]
    listed = timed("GET", "/applications/1/approvals")["items"]
    assert [entry["is_in_force"] for entry in listed] == [False, True]
    assert timed("GET", "/applications/1/approval") == issued


with_server(run)
