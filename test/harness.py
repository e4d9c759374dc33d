"""What the scripts share: the built server, which is at PROGRAM and listens on PORT, and a client for it."""
import http.client
import json
import os
import random
import select
import socket
import subprocess
import threading
import time
from concurrent.futures import ThreadPoolExecutor

PORT = int(os.environ["PORT"])
PASSWORD = "a long password"


class Server:
    """Starts as a `with` begins, and is killed as it ends. Each start takes its settings from os.environ."""

    def __enter__(self):
        self.start()
        return self

    def __exit__(self, *_):
        self.kill()

    def start(self):
        settings = {**os.environ, "ADMIN_NAME": "admin", "ADMIN_PASSWORD": PASSWORD}
        with open("server.log", "a") as log:
            self._process = subprocess.Popen([os.environ["PROGRAM"]], env=settings, stdout=log, stderr=log)
        while self._process.poll() is None:
            try:
                socket.create_connection(("127.0.0.1", PORT)).close()
                return
            except ConnectionRefusedError:
                time.sleep(0.05)
        raise AssertionError("the server didn't start: " + open("server.log").read())

    def stop(self):
        self._process.terminate()
        assert self._process.wait(30) == 0

    def kill(self):
        self._process.kill()
        self._process.wait()


# Requests

_thread = threading.local()


def _connection():
    """Returns this thread's connection, or a new one if the server has ended or has closed it as idle."""
    if not hasattr(_thread, "connection"):
        _thread.connection = http.client.HTTPConnection("127.0.0.1", PORT, timeout=60)
    connection = _thread.connection
    if connection.sock and select.select([connection.sock], [], [], 0)[0]:
        connection.close()  # Between requests, it's only readable once it's closed. The next one reopens it.
    return connection


def send(method, path, body=None, token=None):
    """Returns the response's status, and its JSON if it has any."""
    headers = {"Content-Type": "application/json"}
    if token:
        headers["Authorization"] = f"Bearer {token}"
    connection = _connection()
    connection.request(method, path, body and json.dumps(body).encode(), headers)
    response = connection.getresponse()
    text = response.read()
    is_json = response.headers.get_content_type() == "application/json"
    return response.status, json.loads(text) if is_json else None


def call(method, path, body=None, token=None, status=None):
    """Returns the JSON of a response that has this status, or else that's successful."""
    got, reply = send(method, path, body, token)
    assert got == status if status else got < 300, (method, path, got, reply)
    return reply


def for_each(codes, work):
    """Shares the stations among 16 desks, and returns what `work` returned for each."""
    with ThreadPoolExecutor(16) as desks:
        return list(desks.map(work, codes))


def timed(what, work):
    began = time.monotonic()
    result = work()
    print(f"{time.monotonic() - began:8.3f} s  {what}", flush=True)
    return result


# Accounts


def log_in(name):
    return call("POST", "/login", {"name": name, "password": PASSWORD})["token"]


def hire(admin, name, role="clerk"):
    call("POST", "/accounts", {"name": name, "password": PASSWORD, "role": role}, admin)
    return log_in(name)


def _account_id(admin, name):
    return next(each["id"] for each in call("GET", "/accounts", token=admin)["accounts"] if each["name"] == name)


def move(admin, name, role):
    assert call("POST", f"/accounts/{_account_id(admin, name)}/role", {"role": role}, admin)["role"] == role


def disable(admin, name):
    call("POST", f"/accounts/{_account_id(admin, name)}/disable", token=admin, status=204)


# The count


def open_count(admin, candidates, districts, registered):
    """`districts` has the stations' codes for each (region, district). Returns them all, shuffled."""
    regions = list(dict.fromkeys(region for region, _ in districts))
    call("PUT", "/election", {
        "name": "President",
        "candidates": [{"code": code, "name": "\N{BALLOT BOX WITH BALLOT}" * 200} for code in candidates],
        "regions": regions,
        "rule": {"min_share_basis_points": 2500, "min_regions": len(regions) * 2 // 3},
    }, admin)

    def register():
        for (region, district), codes in districts.items():
            stations = [{"code": code, "registered": registered} for code in codes]
            call("PUT", f"/regions/{region}/districts/{district}", {"stations": stations}, admin)

    timed("register the stations", register)
    timed("register them again", register)
    call("POST", "/election/open", token=admin)

    codes = [code for codes in districts.values() for code in codes]
    random.Random(1).shuffle(codes)
    return codes


def enter(clerk, code, sheet):
    """Returns the station's new status, or else the refusal, as in `409 same_clerk`."""
    status, reply = send("POST", f"/stations/{code}/entries", sheet, clerk)
    return reply["status"] if status == 201 else f"{status} {reply['error']}"


def enter_all(clerk, codes, sheet, status):
    """Enters the sheet at each station, and expects that to leave it with this status."""
    outcomes = set(for_each(codes, lambda code: enter(clerk, code, sheet)))
    assert outcomes == {status}, outcomes


def read_list(path, token):
    """Returns every station on a list, and expects each page within a second."""
    stations, page, slowest = [], {"next": ""}, 0
    while "next" in page:
        began = time.monotonic()
        page = call("GET", f"{path}limit=500&from={page['next']}", token=token)
        slowest = max(slowest, time.monotonic() - began)
        stations += [station["code"] for station in page["stations"]]
        assert len(page["stations"]) == 500 or "next" not in page
    print(f"{slowest:8.3f} s  the slowest page of {path} which has {len(stations)} stations", flush=True)
    assert slowest < 1
    return stations
