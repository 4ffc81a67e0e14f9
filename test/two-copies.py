#!/usr/bin/env python3
"""Runs two copies of the built server on one database, races them, and sends the largest inputs."""
import http.client
import json
import os
import secrets
import subprocess
import time
from concurrent.futures import ThreadPoolExecutor

ADMIN = secrets.token_hex(16)
PORTS = [int(os.environ["PORT"]), int(os.environ["PORT"]) + 1]

# The longest text and the largest file that the server takes.
LONGEST = "\N{DECIDUOUS TREE}" * 4000
PHOTO = b"\xff\xd8\xff" + os.urandom(10_000_000 - 3)


def call(token, method, path, body=None, copy=0):
    if isinstance(body, dict):
        body = json.dumps(body)
    connection = http.client.HTTPConnection("127.0.0.1", PORTS[copy], timeout=60)
    try:
        connection.request(method, path, body, {"authorization": f"Bearer {token}"})
        response = connection.getresponse()
        return response.status, response.read()
    finally:
        connection.close()


def ok(*request):
    status, body = call(*request)
    assert status in (200, 201), (request[1:3], status, body)
    return json.loads(body)


def status_for_body_of(size, token, path):
    """Sends only the headers, since the server refuses a body that's too large without reading it."""
    connection = http.client.HTTPConnection("127.0.0.1", PORTS[0], timeout=30)
    try:
        connection.request("POST", path, None, {"authorization": f"Bearer {token}", "content-length": size})
        return connection.getresponse().status
    finally:
        connection.close()


def both_pages(token, path):
    """Returns the items of a list that has two pages."""
    page = ok(token, "GET", path)
    return page["items"] + ok(token, "GET", f"{path}?after={page['next']}")["items"]


def wait_until_up(copy):
    for _ in range(600):
        try:
            if call(ADMIN, "GET", "/healthz", copy=copy)[0] == 200:
                return
        except ConnectionError:
            pass
        time.sleep(0.1)
    raise SystemExit("the server didn't start")


def add_person(name, *roles):
    account = ok(ADMIN, "POST", "/accounts", {"name": name, "roles": roles})["id"]
    return ok(ADMIN, "POST", f"/accounts/{account}/token")["token"]


def id_of(token):
    return ok(token, "GET", "/me")["id"]


def add_tree(officer):
    site = ok(officer, "POST", "/sites", {"name": "The green", "address": "High Street"})["id"]
    return ok(officer, "POST", "/trees", {"site_id": site, "tag": f"T{site}", "species": "Oak"})["id"]


def apply(arborist, tree, percent):
    application = {"tree_id": tree, "percent": percent, "description": "Thin the crown"}
    return ok(arborist, "POST", "/applications", application)["id"]


def applied_on(token, application_id):
    return ok(token, "GET", f"/applications/{application_id}")["applied_on"]


def emergency(tree, percent, done_on="1900-01-01", danger="A split"):
    return "POST", "/emergencies", {"tree_id": tree, "percent": percent, "done_on": done_on, "danger": danger}


def race_approvals(ann, olga, tree):
    ids = [apply(ann, tree, 7) for _ in range(12)]

    def approve(id):
        decision = {"outcome": "approved", "reason": "Good practice"}
        return call(olga, "POST", f"/applications/{id}/decision", decision, copy=id % 2)[0]

    with ThreadPoolExecutor(len(ids)) as pool:
        statuses = sorted(pool.map(approve, ids))
    assert statuses == [204] * 4 + [409] * 8, statuses
    assert ok(olga, "GET", f"/trees/{tree}/standing")["reserved_percent"] == 28


def race_acceptances(olga, work, evidence):
    def accept(number):
        return call(olga, "POST", f"/evidence/{evidence}/acceptance", {"reason": LONGEST}, copy=number % 2)[0]

    with ThreadPoolExecutor(8) as pool:
        statuses = sorted(pool.map(accept, range(8)))
    assert statuses == [204] + [409] * 7, statuses
    listed = ok(olga, "GET", f"/evidence?work_id={work}&status=accepted")["items"]
    assert [item["acceptance_reason"] for item in listed] == [LONGEST]


def send_largest_inputs(ann, olga, tree):
    work = ok(ann, *emergency(tree, 100, danger=LONGEST))["id"]
    assert call(ann, *emergency(tree, 100, danger=LONGEST + "!"))[0] == 400

    evidence = ok(ann, "POST", f"/work/{work}/evidence", PHOTO)["id"]
    assert call(olga, "GET", f"/evidence/{evidence}/file", copy=1) == (200, PHOTO)
    assert status_for_body_of(10_000_001, ann, f"/work/{work}/evidence") == 413
    race_acceptances(olga, work, evidence)
    assert [item["danger"] for item in ok(olga, "GET", "/violations")["items"]] == [LONGEST]


def race_entries_and_corrections(ann, olga, tree):
    application_id = apply(ann, tree, 7)
    today = applied_on(ann, application_id)
    entry = {"application_id": application_id, "percent": 100, "done_on": "1900-01-01", "reason": LONGEST}
    assert call(olga, "POST", "/work", {**entry, "reason": LONGEST + "!"})[0] == 400

    with ThreadPoolExecutor(8) as pool:
        statuses = sorted(pool.map(lambda n: call(olga, "POST", "/work", entry, copy=n % 2)[0], range(8)))
    assert statuses == [201] + [409] * 7, statuses
    [work] = ok(ann, "GET", f"/work?tree_id={tree}")["items"]
    assert work["entry_reason"] == LONGEST
    path = f"/work/{work['id']}/corrections"

    def correct(percent):
        return call(olga, "POST", path, {"percent": percent, "done_on": today, "reason": LONGEST}, copy=percent % 2)[0]

    with ThreadPoolExecutor(4) as pool:
        statuses = list(pool.map(correct, range(101)))
    assert statuses == [204] * 101, statuses
    listed = both_pages(ann, path)
    assert sorted((item["percent"], item["reason"]) for item in listed) == [(n, LONGEST) for n in range(101)]
    assert ok(ann, "GET", f"/trees/{tree}/standing")["cut_percent"] == listed[-1]["percent"]


def race_handovers(ann, olga, tree):
    ann_id = id_of(ann)
    others = [id_of(add_person(f"Arborist {n}", "arborist")) for n in range(101)]

    def hand_over(path, to_id, reason=LONGEST):
        return call(olga, "POST", f"{path}/handover", {"arborist_id": to_id, "reason": reason}, copy=to_id % 2)[0]

    # Each handover is from whoever had the one before.
    path = f"/applications/{apply(ann, tree, 1)}"
    assert hand_over(path, others[0], LONGEST + "!") == 400
    with ThreadPoolExecutor(4) as pool:
        statuses = list(pool.map(lambda to_id: hand_over(path, to_id), others))
    assert statuses == [204] * 101, statuses
    listed = both_pages(olga, f"{path}/handovers")
    assert sorted((item["to_id"], item["reason"]) for item in listed) == [(id, LONGEST) for id in others]
    holders = [ann_id] + [item["to_id"] for item in listed]
    assert [item["from_id"] for item in listed] + [ok(olga, "GET", path)["applicant_id"]] == holders

    for to_id in others[:40]:
        path = f"/applications/{apply(ann, tree, 1)}"
        with ThreadPoolExecutor(2) as pool:
            handover = pool.submit(hand_over, path, to_id)
            report = pool.submit(call, ann, "POST", f"{path}/work", {"percent": 1, "done_on": "1900-01-01"})
        shown = ok(olga, "GET", path)
        outcome = (handover.result(), report.result()[0], shown["applicant_id"], shown["status"])
        assert outcome in [(204, 404, to_id, "pending"), (409, 201, ann_id, "completed")], outcome


def race_own_corrections(ann, olga, dee):
    decision = {"outcome": "approved", "reason": LONGEST}
    for _ in range(20):
        tree = add_tree(olga)
        id = apply(dee, tree, 30)
        today = applied_on(dee, id)
        work = ok(ann, *emergency(tree, 30, today))
        cancel = ("POST", f"/work/{work['id']}/corrections", {"percent": 0, "done_on": today, "reason": LONGEST})
        approve = ("POST", f"/applications/{id}/decision", decision)
        with ThreadPoolExecutor(2) as pool:
            correction, approval = pool.submit(call, dee, *cancel, copy=1), pool.submit(call, olga, *approve)
        assert (correction.result()[0], approval.result()[0]) == (204, 409)
        assert json.loads(call(olga, *approve)[1])["code"] == "own_correction"
        assert [call(olga, *request)[0] for request in (cancel, approve)] == [204, 204]


def race_reviews_of_officers_files(ann, olga, dee, tree):
    review = {"reason": LONGEST}
    work = ok(ann, *emergency(tree, 1))["id"]
    path = f"/work/{work}/evidence"
    files = [ok(olga, "POST", path, PHOTO if number == 0 else PHOTO[:100])["id"] for number in range(20)]
    assert call(ann, "GET", f"/evidence/{files[0]}/file", copy=1) == (200, PHOTO)
    assert status_for_body_of(10_000_001, olga, path) == 413

    for file in files:
        with ThreadPoolExecutor(2) as pool:
            acceptance = pool.submit(call, olga, "POST", f"/evidence/{file}/acceptance", review)
            rejection = pool.submit(call, dee, "POST", f"/evidence/{file}/rejection", review, copy=1)
        outcome = (acceptance.result()[0], rejection.result()[0])
        assert outcome in [(204, 403), (409, 204)], outcome
    senders = [item["submitted_by"] for item in ok(ann, "GET", f"/evidence?work_id={work}")["items"]]
    assert senders == [id_of(olga)] * 20


servers = [
    subprocess.Popen([os.environ["PROGRAM"]], env={**os.environ, "PORT": str(port), "ADMIN_TOKEN": ADMIN})
    for port in PORTS
]
try:
    for copy in range(len(PORTS)):
        wait_until_up(copy)
    ann, olga = add_person("Ann", "arborist"), add_person("Olga", "officer")
    for _ in range(5):
        tree = add_tree(olga)
        race_approvals(ann, olga, tree)
    send_largest_inputs(ann, olga, tree)
    tree = add_tree(olga)
    race_entries_and_corrections(ann, olga, tree)
    race_handovers(ann, olga, tree)
    dee = add_person("Dee", "arborist", "officer")
    race_own_corrections(ann, olga, dee)
    race_reviews_of_officers_files(ann, olga, dee, tree)
finally:
    for server in servers:
        server.terminate()
    for server in servers:
        server.wait()
