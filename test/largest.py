#!/usr/bin/env python3
"""Takes the largest application that the limits allow through the built server."""
import json
import os
import subprocess
import time
import urllib.error
import urllib.request

TOKEN = "a token that only this test uses"
FEATURES = [f"f{n:039}" for n in range(200)]
CLAUSES = [f"c{n}" for n in range(1000)]
OWN_CONDITIONS = 200


def call(method, path, body=None, status=200):
    request = urllib.request.Request(
        os.environ["URL"] + path,
        method=method,
        data=None if body is None else json.dumps(body).encode(),
        headers={"authorization": f"Bearer {TOKEN}", "content-type": "application/json"},
    )
    try:
        response = urllib.request.urlopen(request, timeout=120)
    except urllib.error.HTTPError as refusal:
        response = refusal
    text = response.read()
    assert response.status == status, (method, path, response.status, text[:300])
    return json.loads(text) if text else None


def wait_until_up():
    for _ in range(300):
        try:
            return urllib.request.urlopen(os.environ["URL"] + "/healthz")
        except OSError:
            time.sleep(0.1)
    raise SystemExit("the server didn't start")


def longest_words(targets):
    return {"title": "t" * 200, "wording": "".join(f"[[{key}]]" for key in targets).ljust(8000, '"')}


def publish(index, position, status=200, is_withdrawn=False):
    clause = longest_words(CLAUSES[:index]) | {"position": position, "triggers": FEATURES}
    call("PUT", f"/clauses/c{index}", clause | {"is_withdrawn": is_withdrawn}, status)


def timed(method, path, body=None, status=200):
    started = time.monotonic()
    reply = call(method, path, body, status)
    if (took := time.monotonic() - started) > 0.5:
        print(f"{method} {path} took {took:.1f} s", flush=True)
    return reply


def change(method, path, body=None, status=200, application=1, query=""):
    revision = call("GET", f"/applications/{application}")["revision"]
    return timed(method, f"/applications/{application}/{path}?revision={revision}{query}", body, status)


def expect_refusal(code, clauses):
    refusal = change("POST", "approval", status=409)
    assert refusal["code"] == code and refusal["error"].split(": ")[1].split(", ") == clauses


def draft_largest():
    for key in FEATURES:
        call("PUT", f"/features/{key}", {"name": "n" * 200}, 204)
    application = {"reference": "r" * 500, "site": "s" * 500, "features": FEATURES}
    call("POST", "/applications", application, 201)
    for index in range(len(CLAUSES)):
        publish(index, index)
    publish(len(CLAUSES), 0, 409)
    expect_refusal("clause_missing", sorted(CLAUSES))

    own = longest_words(CLAUSES[:1]) | {"position": 1_000_000_000}
    for _ in range(OWN_CONDITIONS):
        change("POST", "conditions", own, 201)
    change("POST", "conditions", own, 409)

    draft = change("POST", "amendments", {"features": FEATURES})["draft"]
    assert [line["number"] for line in draft["conditions"]] == list(range(1, 1201))
    assert draft["conditions"][3]["text"].rstrip('"') == "123"


def run():
    draft_largest()

    # The database's rules have the most to check when every row changes, or an assessor's words do.
    change("POST", "amendments", {"features": FEATURES[1:]})
    change("PATCH", "conditions/own-1", {"title": "u" * 200})

    # This is about as many keys as a wording can hold.
    unknown = [f"own-{n}" for n in range(201, 928)]
    refusal = change("PATCH", "conditions/own-1", longest_words(unknown), 400)
    assert refusal["code"] == "unknown_condition" and refusal["error"].split(": ")[1].split(", ") == unknown

    assert len(change("DELETE", "conditions/c0")["draft"]["broken_references"]) == 1199
    assert change("POST", "approval", status=409)["code"] == "broken_reference"
    change("POST", "conditions/c0/keep")

    publish(0, 1)
    assert len(call("GET", "/outdated-clauses")["items"]) == 1
    call("GET", "/clauses?limit=100")

    publish(0, 1, is_withdrawn=True)
    expect_refusal("clause_withdrawn", ["c0"])
    assert change("POST", "conditions/c0/keep", status=409)["code"] == "clause_withdrawn"
    change("POST", "conditions/c0/keep", status=400, query="&even_if_withdrawn=maybe")
    change("POST", "conditions/c0/keep", query="&even_if_withdrawn=true")
    issued = change("POST", "approval", status=201)
    assert call("GET", "/applications/1/approval") == issued


def with_server(scene):
    server = subprocess.Popen([os.environ["PROGRAM"]], env=os.environ | {"ADMIN_TOKEN": TOKEN})
    try:
        wait_until_up()
        scene()
    finally:
        server.terminate()
        server.wait()


if __name__ == "__main__":
    with_server(run)
