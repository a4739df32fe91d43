#!/usr/bin/env python3
"""Takes the largest petitions through the built server, from pasting their lots to their end."""
import json
import os
import re
import subprocess
import tempfile
import time
import urllib.error
import urllib.request

URL = os.environ["URL"]
EMAIL, PASSWORD = "admin@example.com", "a-long-password"
TERMS = {"road": "R" * 80, "description": "d" * 2000, "cost_per_foot": 100000, "required_share": 50}
slowest = 0


def new_client():
    cookies = urllib.request.HTTPCookieProcessor()
    return urllib.request.build_opener(urllib.request.ProxyHandler({}), cookies)


admin = new_client()


def call(name, /, client=admin, **arguments):
    global slowest
    headers = {"content-type": "application/json", "origin": URL}
    request = urllib.request.Request(f"{URL}/_calls/{name}", json.dumps(arguments).encode(), headers)
    started = time.monotonic()
    try:
        reply = client.open(request, timeout=30).read()
    except urllib.error.HTTPError as refusal:
        raise SystemExit(f"{name} got {refusal.code}: {refusal.read().decode()}")
    slowest = max(slowest, time.monotonic() - started)
    return json.loads(reply) if reply else None


def wait_for_server():
    for _ in range(300):
        try:
            return admin.open(f"{URL}/healthz", timeout=5)
        except OSError:
            time.sleep(0.1)
    raise SystemExit("the server didn't start")


def wait_for_log(pattern):
    for _ in range(300):
        with open(log.name, errors="replace") as lines:
            if found := re.search(pattern, lines.read()):
                return found[1]
        time.sleep(0.1)
    raise SystemExit(f"the log never had {pattern}")


def join(name):
    owner, email = new_client(), f"{name.lower()}@example.com"
    account = {"name": name, "email": email, "password": PASSWORD}
    call("account/join", owner, code=None, **account)
    code = wait_for_log(rf"(?s){email}.*?mail: +(\w{{4}}-\w{{4}}-\w{{4}})")
    call("account/join", owner, code=code, **account)
    return owner, email


def longest_lots(numbers, email):
    return "\n".join(f"{number:080}\t{'é' * 100}\t{email}\t100,000" for number in numbers)


def details_of(id):
    return [lot["details"] for lot in call("lots/list", id=id)]


def confirm(id, letters):
    shown = [{"lot_id": letter["lot_id"], "code": letter["code"]} for letter in letters]
    return call("letters/confirm_notices", id=id, shown=shown)


def certify_longest_road():
    call("account/sign_in", email=EMAIL, password=PASSWORD)
    id = call("petitions/create", terms=TERMS)
    assert call("lots/paste", id=id, text=longest_lots(range(300), EMAIL)) == 300
    call("petitions/open", id=id, seen_revision=call("roads/one", id=id)["revision"])

    # The last 100 lots sign, and at 50% they carry the 100 before them.
    for lot in call("roads/one", id=id)["lots"][200:]:
        call("answers/give", seen=lot["ballot"], choice="signed")
    road = call("roads/one", id=id)
    assert road["stretch"] == {"from": 100, "to": 300, "frontage": 20_000_000, "signed": 10_000_000}
    call("certifying/certify", id=id, seen={"revision": road["revision"], "stretch": road["stretch"]})
    assert len(call("history/list", id=id)) == 102
    assert [details_of(draft) for draft in call("petitions/draft_rest", id=id)] == [details_of(id)[:100]]


def lapse_longest_road():
    """Edits a second petition for the same road, and then disables the owner of all its lots."""
    owner, email = join("Ann")
    id = call("petitions/create", terms=TERMS)
    call("lots/paste", id=id, text=longest_lots([300], email))
    call("petitions/open", id=id, seen_revision=call("roads/one", id=id)["revision"])
    assert call("lots/paste", id=id, text=longest_lots(range(301, 600), email)) == 299
    for lot in call("roads/one", owner, id=id)["lots"]:
        call("lots/move", id=id, lot_id=lot["id"], before_id=None)
        call("answers/give", owner, seen=lot["ballot"], choice="signed")
    listed = call("amendments/list", owner, id=id)["amendments"]
    assert [len(edit["changes"]) for edit in listed] == [299] + [1] * 300

    [ann] = [person for person in call("people/list") if person["name"] == "Ann"]
    call("people/set_disabled", id=ann["id"], is_disabled=True)
    assert [lot["standing"] for lot in call("roads/one", id=id)["lots"]] == ["lapsed"] * 300
    wait_for_log("(Your signature has lapsed)")


def post_longest_road():
    """Prints every notice of a petition with no email addresses, and has half of them claimed."""
    owner, _ = join("Bo")
    id = call("petitions/create", terms=TERMS)
    lines = longest_lots(range(600, 900), "").split("\n")
    assert call("lots/paste", id=id, text="\n".join(f"{line}\t{'é' * 200}" for line in lines)) == 300
    call("petitions/open", id=id, seen_revision=call("roads/one", id=id)["revision"])
    assert len(call("letters/statuses", id=id)) == 300
    letters = call("letters/print_notices", id=id, which="needed")["letters"]
    codes = [letter["code"] for letter in letters]
    assert len(set(codes)) == 300 and confirm(id, letters) == []

    # After a new cost the codes still work, and the lots that aren't claimed need new notices.
    call("petitions/set_terms", id=id, change={"was": TERMS, "now": {**TERMS, "cost_per_foot": 99999}})
    for code in codes[:150]:
        assert call("claiming/claim_lot", owner, code=code) == id
    for lot in call("roads/one", owner, id=id)["lots"][:150]:
        call("answers/give", owner, seen=lot["ballot"], choice="signed")
    road = call("roads/one", id=id)
    seen = {"revision": road["revision"], "stretch": road["stretch"]}
    try:
        call("certifying/certify", id=id, seen=seen)
        raise AssertionError("it was certified with no notices")
    except SystemExit as refusal:
        assert re.findall(r"\d{80}", str(refusal)) == [f"{number:080}" for number in range(750, 900)]

    outdated = confirm(id, letters)
    assert [notice["needs_notice"] for notice in outdated] == [False] * 150 + [True] * 150
    letters = call("letters/print_notices", id=id, which="all")["letters"]
    assert len(letters) == 150 and confirm(id, letters) == []
    call("certifying/certify", id=id, seen=seen)
    assert [letter["charge"] for letter in call("letters/results", id=id)["letters"]] == [9_999_900_000] * 150


def redraft_longest_road():
    """Copies every lot of a closed petition, and then both sides of that copy's certified stretch."""
    id = call("petitions/create", terms={**TERMS, "required_share": 100})
    lines = longest_lots(range(900, 1200), EMAIL).split("\n")
    call("lots/paste", id=id, text="\n".join(f"{line}\t{'é' * 200}" for line in lines))
    revision = call("roads/one", id=id)["revision"]
    call("petitions/open", id=id, seen_revision=revision)
    call("petitions/close", id=id, seen={"revision": revision, "stretch": None}, reason="No funds")
    listed = details_of(id)
    [second] = call("petitions/draft_rest", id=id)
    assert len(listed) == 300 and details_of(second) == listed

    call("petitions/open", id=second, seen_revision=call("roads/one", id=second)["revision"])
    call("answers/give", seen=call("roads/one", id=second)["lots"][150]["ballot"], choice="signed")
    road = call("roads/one", id=second)
    call("certifying/certify", id=second, seen={"revision": road["revision"], "stretch": road["stretch"]})
    assert [details_of(side) for side in call("petitions/draft_rest", id=second)] == [listed[:150], listed[151:]]

    [third] = call("petitions/draft_rest", id=id)
    call("lots/remove", id=third, seen=call("lots/list", id=third)[150])
    try:
        call("petitions/open", id=third, seen_revision=call("roads/one", id=third)["revision"])
        raise AssertionError("it was opened with both sides")
    except SystemExit as refusal:
        assert re.findall(r"\d{80}", str(refusal)) == [f"{900:080}", f"{1051:080}"]


def mail_longest_road():
    """Certifies a petition with 300 owners, once they've all been mailed."""
    id = call("petitions/create", terms={**TERMS, "required_share": 0.01})
    lines = [longest_lots([number], f"owner{number}@example.com") for number in range(1201, 1500)]
    call("lots/paste", id=id, text="\n".join([longest_lots([1200], EMAIL), *lines]))
    call("petitions/open", id=id, seen_revision=call("roads/one", id=id)["revision"])
    call("answers/give", seen=call("roads/one", id=id)["lots"][0]["ballot"], choice="signed")
    for _ in range(300):
        if not call("lots/unmailed", id=id):
            break
        time.sleep(0.1)
    road = call("roads/one", id=id)
    assert road["stretch"]["to"] == 300
    call("certifying/certify", id=id, seen={"revision": road["revision"], "stretch": road["stretch"]})


log = tempfile.NamedTemporaryFile()
settings = {**os.environ, "ADMIN_EMAIL": EMAIL, "ADMIN_PASSWORD": PASSWORD, "SMTP": "log"}
server = subprocess.Popen([os.environ["PROGRAM"]], env=settings, stderr=log)
try:
    wait_for_server()
    certify_longest_road()
    lapse_longest_road()
    post_longest_road()
    redraft_longest_road()
    mail_longest_road()
    print(f"The slowest call took {slowest:.2f} s.")
finally:
    server.terminate()
    server.wait()
