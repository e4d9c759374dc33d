"""Disables ann, who has made the first entry at every station. There are 37 regions and 18 candidates."""
import time
from concurrent.futures import ThreadPoolExecutor

import night
from night import call, send, timed

CANDIDATES = [f"c{number}" for number in range(18)]
SHEET = {"round": 1, "votes": dict.fromkeys(CANDIDATES, 10), "invalid": 0, "cast": 180}


def for_each(codes, work):
    with ThreadPoolExecutor(16) as desks:
        return list(desks.map(work, codes))


def enter(clerk, code):
    """Returns the station's new status, or else the refusal."""
    status, reply = send("POST", f"/stations/{code}/entries", SHEET, clerk)
    return reply["status"] if status == 201 else f"{status} {reply['error']}"


def enter_everywhere(stations):
    """Returns the stations' codes, the path that disables ann, and the tokens of admin, ann, bob and sue."""
    admin = night.log_in("admin")
    ann, bob, sue = night.hire(admin, "ann"), night.hire(admin, "bob"), night.hire(admin, "sue", "supervisor")
    districts = {}
    for number in range(stations):
        districts.setdefault((f"r{number % 37}", f"d{number // 10_000}"), []).append(f"s{number}")
    codes = night.open_count(admin, CANDIDATES, districts, registered=600)
    disabling = f"/accounts/{night.account_id(admin, 'ann')}/disable"
    statuses = timed(f"enter {stations} sheets", lambda: for_each(codes, lambda code: enter(ann, code)))
    assert set(statuses) == {"entered_once"}
    night.local.connection = None  # It may have been closed as idle.
    return codes, disabling, admin, ann, bob, sue


def is_shut_out(clerk):
    return send("GET", "/stations/s0/facts", token=clerk)[0] == 401


def expect_set_aside_once(codes, sue):
    def set_aside(code):
        facts = call("GET", f"/stations/{code}/facts", token=sue)["facts"]
        return tuple(fact["clerk"] for fact in facts if fact["kind"] == "set_aside")

    assert set(for_each(codes, set_aside)) == {("ann",)}


def while_another_clerk_works(stations):
    server = night.start()
    try:
        codes, disabling, admin, ann, bob, sue = enter_everywhere(stations)
        assert enter(bob, codes.pop()) == "accepted"
        accepted, slowest = 1, 0
        with ThreadPoolExecutor(1) as desk:
            began = time.monotonic()
            job = desk.submit(timed, "disable ann", lambda: send("POST", disabling, token=admin)[0])
            for code in codes[:]:
                was_done, sent = job.done(), time.monotonic()
                was_out = is_shut_out(ann)
                outcome = enter(bob, code)
                slowest = max(slowest, time.monotonic() - sent)
                assert was_out or (sent - began < 3 and not was_done), "ann is still in"
                if outcome == "accepted":
                    assert not was_out
                    accepted += 1
                    codes.remove(code)
                else:
                    assert outcome == "entered_once" or (outcome == "409 first_clerk_disabled" and not was_done)
                if was_done:
                    break
                time.sleep(1)

        print(f"{slowest:8.3f} s  bob's slowest entry", flush=True)
        assert job.result() == 204 and slowest <= 3
        assert call("GET", "/results")["total"]["stations"]["accepted"] == accepted
        expect_set_aside_once(codes, sue)
    finally:
        server.kill()
        server.wait()


def through_a_kill(stations):
    server = night.start()
    try:
        codes, disabling, admin, ann, bob, sue = enter_everywhere(stations)
        with ThreadPoolExecutor(1) as desk:
            job = desk.submit(send, "POST", disabling, token=admin)
            while not job.done() and not is_shut_out(ann):
                pass
            server.kill()
            server.wait()

        server = night.start()
        assert is_shut_out(ann)
        outcomes = for_each(codes, lambda code: enter(bob, code))
        print(f"{outcomes.count('entered_once')} of {stations} entries were set aside before the kill", flush=True)
        assert set(outcomes) <= {"entered_once", "409 first_clerk_disabled"}

        night.local.connection = None
        timed("disable ann again", lambda: call("POST", disabling, token=admin, status=204))
        assert call("GET", "/results")["publication"] == 1
        expect_set_aside_once(codes, sue)
    finally:
        server.kill()
        server.wait()
