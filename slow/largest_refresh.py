#!/usr/bin/env python3
"""Refreshes the largest draft that the limits allow, through the built server.

It takes over a minute, so the gate doesn't run it. Run it from the project's top:

    stet build
    export DATA=$(mktemp -d) PORT=8099 URL=http://127.0.0.1:8099 PROGRAM=tmp/main
    kit/bin/with-database slow/largest_refresh.py
"""
import os
import sys

sys.path.insert(0, os.path.join(os.path.dirname(__file__), "..", "test"))
from largest import CLAUSES, FEATURES, call, change, draft_largest, longest_words, timed, with_server


def run():
    # A modification is the most work, since each of its drafts is compared with the approval.
    draft_largest()
    change("POST", "approval", status=201)
    timed("POST", "/applications/1/modifications", {"reference": "m" * 500, "features": FEATURES}, 201)
    before = change("PATCH", "conditions/c1", {"title": "u" * 200}, application=2)["draft"]

    # Every clause gets a new title, position and triggers, and the first is withdrawn.
    for index, key in enumerate(CLAUSES):
        parts = {"title": "v" * 200, "position": 0, "triggers": FEATURES[1:], "is_withdrawn": index == 0}
        call("PUT", f"/clauses/{key}", longest_words(CLAUSES[:index]) | parts)

    draft = change("POST", "refresh", application=2)["draft"]
    assert draft["refreshed"] == CLAUSES[2:] and draft["still_outdated"] == CLAUSES[:2]
    assert draft["conditions"][1]["title"] == "u" * 200 and draft["conditions"][1]["causes"] == FEATURES[1:]
    assert [line["clause"] for line in call("GET", "/outdated-clauses")["items"]] == CLAUSES[:2]
    assert [line["key"] for line in draft["conditions"]] == [line["key"] for line in before["conditions"]]
    assert [entry["key"] for entry in draft["changes"]] == CLAUSES[1:]


with_server(run)
