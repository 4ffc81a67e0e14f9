#!/usr/bin/env python3
"""Runs two copies of the built server on one database, races them, and sends the largest inputs."""
import http.client
import json
import os
import secrets
import subprocess
import time
from concurrent.futures import ThreadPoolExecutor

ADMIN = secrets.token_hex(16)
PORTS = [int(os.environ["PORT"]), int(os.environ["PORT"]) + 1]


def call(token, method, path, body=None, copy=0):
    if isinstance(body, dict):
        body = json.dumps(body)
    connection = http.client.HTTPConnection("127.0.0.1", PORTS[copy], timeout=60)
    try:
        connection.request(method, path, body, {"authorization": f"Bearer {token}"})
        response = connection.getresponse()
        return response.status, response.read()
    finally:
        connection.close()


def ok(*request):
    status, body = call(*request)
    assert status in (200, 201), (request[1:3], status, body)
    return json.loads(body)


def wait_until_up(copy):
    for _ in range(600):
        try:
            if call(ADMIN, "GET", "/healthz", copy=copy)[0] == 200:
                return
        except ConnectionError:
            pass
        time.sleep(0.1)
    raise SystemExit("the server didn't start")


def add_person(name, *roles):
    account = ok(ADMIN, "POST", "/accounts", {"name": name, "roles": roles})["id"]
    return ok(ADMIN, "POST", f"/accounts/{account}/token")["token"]


def race_approvals(ann, olga, tree):
    application = {"tree_id": tree, "percent": 7, "description": "Thin the crown"}
    ids = [ok(ann, "POST", "/applications", application)["id"] for _ in range(12)]

    def approve(id):
        decision = {"outcome": "approved", "reason": "Good practice"}
        return call(olga, "POST", f"/applications/{id}/decision", decision, copy=id % 2)[0]

    with ThreadPoolExecutor(len(ids)) as pool:
        statuses = sorted(pool.map(approve, ids))
    assert statuses == [204] * 4 + [409] * 8, statuses
    assert ok(olga, "GET", f"/trees/{tree}/standing")["reserved_percent"] == 28


def status_for_body_of(size, token, path):
    """Sends only the headers, since the server refuses a body that's too large without reading it."""
    connection = http.client.HTTPConnection("127.0.0.1", PORTS[0], timeout=30)
    try:
        connection.request("POST", path, None, {"authorization": f"Bearer {token}", "content-length": size})
        return connection.getresponse().status
    finally:
        connection.close()


def race_acceptances(olga, work, evidence, reason):
    def accept(number):
        return call(olga, "POST", f"/evidence/{evidence}/acceptance", {"reason": reason}, copy=number % 2)[0]

    with ThreadPoolExecutor(8) as pool:
        statuses = sorted(pool.map(accept, range(8)))
    assert statuses == [204] + [409] * 7, statuses
    listed = ok(olga, "GET", f"/evidence?work_id={work}&status=accepted")["items"]
    assert [item["acceptance_reason"] for item in listed] == [reason]


def send_largest_inputs(ann, olga, tree):
    danger = "\N{DECIDUOUS TREE}" * 4000
    report = {"tree_id": tree, "percent": 100, "done_on": "1900-01-01", "danger": danger}
    work = ok(ann, "POST", "/emergencies", report)["id"]
    assert call(ann, "POST", "/emergencies", {**report, "danger": danger + "!"})[0] == 400

    photo = b"\xff\xd8\xff" + os.urandom(10_000_000 - 3)
    evidence = ok(ann, "POST", f"/work/{work}/evidence", photo)["id"]
    assert call(olga, "GET", f"/evidence/{evidence}/file", copy=1) == (200, photo)
    assert status_for_body_of(10_000_001, ann, f"/work/{work}/evidence") == 413
    race_acceptances(olga, work, evidence, reason=danger)
    assert [item["danger"] for item in ok(olga, "GET", "/violations")["items"]] == [danger]


def race_entries_and_corrections(ann, olga, tree):
    reason = "\N{DECIDUOUS TREE}" * 4000
    application = {"tree_id": tree, "percent": 7, "description": "Thin the crown"}
    application_id = ok(ann, "POST", "/applications", application)["id"]
    today = ok(ann, "GET", f"/applications/{application_id}")["applied_on"]
    entry = {"application_id": application_id, "percent": 100, "done_on": "1900-01-01", "reason": reason}
    assert call(olga, "POST", "/work", {**entry, "reason": reason + "!"})[0] == 400

    with ThreadPoolExecutor(8) as pool:
        statuses = sorted(pool.map(lambda n: call(olga, "POST", "/work", entry, copy=n % 2)[0], range(8)))
    assert statuses == [201] + [409] * 7, statuses
    [work] = ok(ann, "GET", f"/work?tree_id={tree}")["items"]
    assert work["entry_reason"] == reason
    path = f"/work/{work['id']}/corrections"

    def correct(percent):
        return call(olga, "POST", path, {"percent": percent, "done_on": today, "reason": reason}, copy=percent % 2)[0]

    with ThreadPoolExecutor(4) as pool:
        statuses = list(pool.map(correct, range(101)))
    assert statuses == [204] * 101, statuses
    page = ok(ann, "GET", path)
    listed = page["items"] + ok(ann, "GET", f"{path}?after={page['next']}")["items"]
    assert sorted((item["percent"], item["reason"]) for item in listed) == [(n, reason) for n in range(101)]
    assert ok(ann, "GET", f"/trees/{tree}/standing")["cut_percent"] == listed[-1]["percent"]


def race_handovers(ann, olga, tree):
    reason = "\N{DECIDUOUS TREE}" * 4000
    ann_id = ok(ann, "GET", "/me")["id"]
    others = [ok(add_person(f"Arborist {n}", "arborist"), "GET", "/me")["id"] for n in range(101)]

    def apply():
        application = {"tree_id": tree, "percent": 1, "description": "Thin the crown"}
        return f"/applications/{ok(ann, 'POST', '/applications', application)['id']}"

    def hand_over(path, to_id, reason=reason):
        return call(olga, "POST", f"{path}/handover", {"arborist_id": to_id, "reason": reason}, copy=to_id % 2)[0]

    # Each handover is from whoever had the one before.
    path = apply()
    assert hand_over(path, others[0], reason + "!") == 400
    with ThreadPoolExecutor(4) as pool:
        statuses = list(pool.map(lambda to_id: hand_over(path, to_id), others))
    assert statuses == [204] * 101, statuses
    page = ok(olga, "GET", f"{path}/handovers")
    listed = page["items"] + ok(olga, "GET", f"{path}/handovers?after={page['next']}")["items"]
    assert sorted((item["to_id"], item["reason"]) for item in listed) == [(id, reason) for id in others]
    holders = [ann_id] + [item["to_id"] for item in listed]
    assert [item["from_id"] for item in listed] + [ok(olga, "GET", path)["applicant_id"]] == holders

    for to_id in others[:40]:
        path = apply()
        with ThreadPoolExecutor(2) as pool:
            handover = pool.submit(hand_over, path, to_id)
            report = pool.submit(call, ann, "POST", f"{path}/work", {"percent": 1, "done_on": "1900-01-01"})
        shown = ok(olga, "GET", path)
        outcome = (handover.result(), report.result()[0], shown["applicant_id"], shown["status"])
        assert outcome in [(204, 404, to_id, "pending"), (409, 201, ann_id, "completed")], outcome


def race_own_corrections(ann, olga, dee, site):
    reason = "\N{DECIDUOUS TREE}" * 4000
    decision = {"outcome": "approved", "reason": reason}
    for number in range(20):
        tree = ok(olga, "POST", "/trees", {"site_id": site, "tag": f"C{number}", "species": "Oak"})["id"]
        id = ok(dee, "POST", "/applications", {"tree_id": tree, "percent": 30, "description": "Thin it"})["id"]
        today = ok(dee, "GET", f"/applications/{id}")["applied_on"]
        work = ok(ann, "POST", "/emergencies", {"tree_id": tree, "percent": 30, "done_on": today, "danger": "A split"})
        cancel = ("POST", f"/work/{work['id']}/corrections", {"percent": 0, "done_on": today, "reason": reason})
        approve = ("POST", f"/applications/{id}/decision", decision)
        with ThreadPoolExecutor(2) as pool:
            correction, approval = pool.submit(call, dee, *cancel, copy=1), pool.submit(call, olga, *approve)
        assert (correction.result()[0], approval.result()[0]) == (204, 409)
        assert json.loads(call(olga, *approve)[1])["code"] == "own_correction"
        assert [call(olga, *request)[0] for request in (cancel, approve)] == [204, 204]


def race_reviews_of_officers_files(ann, olga, dee, tree):
    review = {"reason": "\N{DECIDUOUS TREE}" * 4000}
    report = {"tree_id": tree, "percent": 1, "done_on": "1900-01-01", "danger": "A split"}
    work = ok(ann, "POST", "/emergencies", report)["id"]
    path = f"/work/{work}/evidence"
    photo = b"\xff\xd8\xff" + os.urandom(10_000_000 - 3)
    files = [ok(olga, "POST", path, photo if number == 0 else photo[:100])["id"] for number in range(20)]
    assert call(ann, "GET", f"/evidence/{files[0]}/file", copy=1) == (200, photo)
    assert status_for_body_of(10_000_001, olga, path) == 413

    for file in files:
        with ThreadPoolExecutor(2) as pool:
            acceptance = pool.submit(call, olga, "POST", f"/evidence/{file}/acceptance", review)
            rejection = pool.submit(call, dee, "POST", f"/evidence/{file}/rejection", review, copy=1)
        outcome = (acceptance.result()[0], rejection.result()[0])
        assert outcome in [(204, 403), (409, 204)], outcome
    senders = [item["submitted_by"] for item in ok(ann, "GET", f"/evidence?work_id={work}")["items"]]
    assert senders == [ok(olga, "GET", "/me")["id"]] * 20


servers = [
    subprocess.Popen([os.environ["PROGRAM"]], env={**os.environ, "PORT": str(port), "ADMIN_TOKEN": ADMIN})
    for port in PORTS
]
try:
    for copy in range(len(PORTS)):
        wait_until_up(copy)
    ann, olga = add_person("Ann", "arborist"), add_person("Olga", "officer")
    site = ok(olga, "POST", "/sites", {"name": "The green", "address": "High Street"})["id"]
    for number in range(5):
        tree = ok(olga, "POST", "/trees", {"site_id": site, "tag": f"T{number}", "species": "Oak"})["id"]
        race_approvals(ann, olga, tree)
    send_largest_inputs(ann, olga, tree)
    tree = ok(olga, "POST", "/trees", {"site_id": site, "tag": "T5", "species": "Oak"})["id"]
    race_entries_and_corrections(ann, olga, tree)
    race_handovers(ann, olga, tree)
    dee = add_person("Dee", "arborist", "officer")
    race_own_corrections(ann, olga, dee, site)
    race_reviews_of_officers_files(ann, olga, dee, tree)
finally:
    for server in servers:
        server.terminate()
    for server in servers:
        server.wait()
