"""Runs a whole election night against the built server, which is at PROGRAM and listens on PORT."""
import http.client
import json
import os
import random
import socket
import subprocess
import threading
import time
from collections import Counter
from concurrent.futures import ThreadPoolExecutor

PORT = int(os.environ["PORT"])
PASSWORD = "a long password"
local = threading.local()


def start():
    settings = {**os.environ, "ADMIN_NAME": "admin", "ADMIN_PASSWORD": PASSWORD}
    with open("server.log", "a") as log:
        server = subprocess.Popen([os.environ["PROGRAM"]], env=settings, stdout=log, stderr=log)
    while server.poll() is None:
        try:
            socket.create_connection(("127.0.0.1", PORT)).close()
            local.connection = None
            return server
        except ConnectionRefusedError:
            time.sleep(0.05)
    raise AssertionError("the server didn't start: " + open("server.log").read())


def send(method, path, body=None, token=None):
    """Returns the response's status and its JSON."""
    if getattr(local, "connection", None) is None:
        local.connection = http.client.HTTPConnection("127.0.0.1", PORT, timeout=60)
    headers = {"Content-Type": "application/json"}
    if token:
        headers["Authorization"] = f"Bearer {token}"
    local.connection.request(method, path, body and json.dumps(body).encode(), headers)
    response = local.connection.getresponse()
    text = response.read()
    return response.status, json.loads(text) if text else None


def call(method, path, body=None, token=None, status=None):
    """Returns the JSON of a response that has this status, or else that's successful."""
    got, reply = send(method, path, body, token)
    assert got == status if status else got < 300, (method, path, got, reply)
    return reply


def timed(what, work):
    began = time.monotonic()
    result = work()
    print(f"{time.monotonic() - began:8.3f} s  {what}", flush=True)
    return result


def log_in(name):
    return call("POST", "/login", {"name": name, "password": PASSWORD})["token"]


def hire(admin, name, role="clerk"):
    call("POST", "/accounts", {"name": name, "password": PASSWORD, "role": role}, admin)
    return log_in(name)


def account_id(admin, name):
    return next(each["id"] for each in call("GET", "/accounts", token=admin)["accounts"] if each["name"] == name)


def move(admin, name, role):
    assert call("POST", f"/accounts/{account_id(admin, name)}/role", {"role": role}, admin)["role"] == role


def open_count(admin, candidates, districts, registered):
    """Returns the stations' codes, shuffled."""
    regions = list(dict.fromkeys(region for region, _ in districts))
    call("PUT", "/election", {
        "name": "President",
        "candidates": [{"code": code, "name": "\N{BALLOT BOX WITH BALLOT}" * 200} for code in candidates],
        "regions": regions,
        "rule": {"min_share_basis_points": 2500, "min_regions": len(regions) * 2 // 3},
    }, admin)

    def register():
        for (region, district), codes in districts.items():
            stations = [{"code": code, "registered": registered} for code in codes]
            call("PUT", f"/regions/{region}/districts/{district}", {"stations": stations}, admin)

    timed("register the stations", register)
    timed("register them again", register)
    call("POST", "/election/open", token=admin)

    codes = [code for codes in districts.values() for code in codes]
    random.Random(1).shuffle(codes)
    return codes


def run(candidates, districts, registered):
    """`districts` has the stations' codes for each (region, district). The first candidate wins."""
    server = start()
    try:
        admin = log_in("admin")
        clerks = [hire(admin, "ann"), hire(admin, "bob")]
        codes = open_count(admin, candidates, districts, registered)

        # A clerk enters nonsense at every station, and is disabled.
        cy = hire(admin, "cy")
        nonsense = {"round": 1, "votes": dict.fromkeys(candidates, 999), "invalid": 0, "cast": 1}
        with ThreadPoolExecutor(16) as desks:
            list(desks.map(lambda code: call("POST", f"/stations/{code}/entries", nonsense, cy)["status"], codes))
        disabling = f"/accounts/{account_id(admin, 'cy')}/disable"
        timed(f"set {len(codes)} entries aside", lambda: call("POST", disabling, token=admin))
        server.kill()
        server.wait()
        server = timed("start again after that", start)
        assert call("GET", "/stations?status=entered_once")["stations"] == []
        assert call("GET", "/results")["publication"] == 1

        def count(code):
            draw = random.Random(code)
            votes = {each: draw.randrange(registered // 2 // len(candidates)) for each in candidates}
            votes[candidates[0]] += registered // 2
            sheet = {"round": 1, "votes": votes, "invalid": 0, "cast": sum(votes.values())}
            replies = [call("POST", f"/stations/{code}/entries", sheet, clerk) for clerk in clerks]
            assert replies[1]["status"] == "accepted", replies
            return votes

        with ThreadPoolExecutor(16) as desks:
            sheets = timed(f"enter {len(codes)} sheets twice", lambda: list(desks.map(count, codes)))
        expected = Counter()
        for votes in sheets:
            expected.update(votes)

        results = timed("read the results", lambda: call("GET", "/results"))
        assert results["total"]["votes"] == expected
        assert results["verdict"] == {"status": "won", "winner": candidates[0]}
        assert results["publication"] == len(codes) + 1
        halfway = timed("read earlier results", lambda: call("GET", f"/results?at={len(codes) // 2 + 1}"))
        assert halfway["total"]["stations"]["accepted"] == len(codes) // 2
        for path in ["/publications", "/stations", f"/regions/{results['regions'][0]['code']}"]:
            timed(f"read a page of {path}", lambda: call("GET", f"{path}?limit=500"))

        server.kill()
        server.wait()
        server = timed("start again after a kill", start)
        assert call("GET", "/results") == results
        assert call("GET", f"/results?at={halfway['publication']}") == halfway

        server.terminate()
        assert server.wait(30) == 0
    finally:
        server.kill()


def read_list(path, token):
    """Returns every station on a list, and expects each page within a second."""
    stations, page, slowest = [], {"next": ""}, 0
    while "next" in page:
        began = time.monotonic()
        page = call("GET", f"{path}limit=500&from={page['next']}", token=token)
        slowest = max(slowest, time.monotonic() - began)
        stations += [station["code"] for station in page["stations"]]
        assert len(page["stations"]) == 500 or "next" not in page
    print(f"{slowest:8.3f} s  the slowest page of {path} which has {len(stations)} stations", flush=True)
    assert slowest < 1
    return stations


def disagree(candidates, districts, registered):
    """Every clerk enters other figures at every station, until all are held."""
    server = start()
    try:
        admin = log_in("admin")
        ann, bob, cy, dee = (hire(admin, name) for name in ["ann", "bob", "cy", "dee"])
        sue = hire(admin, "sue", "supervisor")
        codes = sorted(open_count(admin, candidates, districts, registered))

        def enter_all(clerk, figure, status):
            sheet = {"round": 1, "votes": dict.fromkeys(candidates, figure), "invalid": 0, "cast": 1}
            with ThreadPoolExecutor(16) as desks:
                statuses = desks.map(lambda code: call("POST", f"/stations/{code}/entries", sheet, clerk)["status"], codes)
                assert set(statuses) == {status}

        enter_all(ann, 1_000_000_000, "entered_once")
        assert read_list("/queue?", ann) == []
        enter_all(bob, 999_999_999, "disputed")
        assert read_list("/queue?", bob) == read_list("/queue?status=disputed&", ann) == []
        assert read_list("/queue?", cy) == codes

        # A supervisor reads every dispute, and so has none to enter as a clerk.
        with ThreadPoolExecutor(16) as desks:
            looks = desks.map(lambda code: len(call("GET", f"/stations/{code}/facts", token=sue)["facts"]), codes)
            assert timed(f"read {len(codes)} disputes", lambda: set(looks)) == {2}
        timed("move a supervisor who has read them all", lambda: move(admin, "sue", "clerk"))
        assert read_list("/queue?", sue) == []
        move(admin, "sue", "supervisor")
        timed("move a clerk who has entered them all", lambda: move(admin, "ann", "supervisor"))

        disabling = f"/accounts/{account_id(admin, 'ann')}/disable"
        timed(f"set {len(codes)} disputed entries aside", lambda: call("POST", disabling, token=admin))
        assert read_list("/queue?status=entered_once&", cy) == codes

        enter_all(cy, 999_999_998, "disputed")
        enter_all(dee, 999_999_997, "held")
        server.kill()
        server.wait()
        server = timed("start again after a kill", start)
        assert read_list("/holds?", sue) == codes
        [hold] = call("GET", "/holds?limit=1", token=sue)["stations"]
        assert [entry["by"] for entry in hold["entries"]] == ["bob", "cy", "dee"]
        assert hold["differences"] == [f"votes.{code}" for code in candidates]
    finally:
        server.kill()
