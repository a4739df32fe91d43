#!/usr/bin/env python3
"""Takes the largest petition through the built server, from pasting its lots to certifying it."""
import json
import os
import subprocess
import time
import urllib.error
import urllib.request

URL = os.environ["URL"]
EMAIL, PASSWORD = "admin@example.com", "a-long-password"
cookies = urllib.request.HTTPCookieProcessor()
client = urllib.request.build_opener(urllib.request.ProxyHandler({}), cookies)
slowest = 0


def call(name, **arguments):
    global slowest
    headers = {"content-type": "application/json", "origin": URL}
    request = urllib.request.Request(f"{URL}/_calls/{name}", json.dumps(arguments).encode(), headers)
    started = time.monotonic()
    try:
        reply = client.open(request, timeout=30).read()
    except urllib.error.HTTPError as refusal:
        raise SystemExit(f"{name} got {refusal.code}: {refusal.read().decode()}")
    slowest = max(slowest, time.monotonic() - started)
    return json.loads(reply) if reply else None


def wait_for_server():
    for _ in range(300):
        try:
            return client.open(f"{URL}/healthz", timeout=5)
        except OSError:
            time.sleep(0.1)
    raise SystemExit("the server didn't start")


def certify_longest_road():
    call("account/sign_in", email=EMAIL, password=PASSWORD)
    terms = {"road": "R" * 80, "description": "d" * 2000, "cost_per_foot": 100000, "required_share": 50}
    id = call("petitions/create", terms=terms)
    lines = [f"{number:080}\t{'é' * 100}\t{EMAIL}\t100,000" for number in range(300)]
    assert call("lots/paste", id=id, text="\n".join(lines)) == 300
    call("petitions/open", id=id, seen_revision=call("roads/one", id=id)["revision"])

    # The last 100 lots sign, and at 50% they carry the 100 before them.
    for lot in call("roads/one", id=id)["lots"][200:]:
        call("answers/give", seen=lot["ballot"], choice="signed")
    road = call("roads/one", id=id)
    assert road["stretch"] == {"from": 100, "to": 300, "frontage": 20_000_000, "signed": 10_000_000}
    call("certifying/certify", id=id, seen={"revision": road["revision"], "stretch": road["stretch"]})
    assert len(call("history/list", id=id)) == 102


settings = {**os.environ, "ADMIN_EMAIL": EMAIL, "ADMIN_PASSWORD": PASSWORD}
server = subprocess.Popen([os.environ["PROGRAM"]], env=settings)
try:
    wait_for_server()
    certify_longest_road()
    print(f"The slowest call took {slowest:.2f} s.")
finally:
    server.terminate()
    server.wait()
