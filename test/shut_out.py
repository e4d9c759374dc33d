"""Disables ann, who has made the first entry at every station. There are 37 regions and 18 candidates."""
import time
from concurrent.futures import ThreadPoolExecutor

from harness import Server, call, disable, enter, enter_all, for_each, hire, log_in, open_count, send, timed

CANDIDATES = [f"c{number}" for number in range(18)]
SHEET = {"round": 1, "votes": dict.fromkeys(CANDIDATES, 10), "invalid": 0, "cast": 180}


def enter_everywhere(stations):
    """Returns the stations' codes, and the tokens of admin, ann, bob and sue."""
    admin = log_in("admin")
    ann, bob, sue = hire(admin, "ann"), hire(admin, "bob"), hire(admin, "sue", "supervisor")
    districts = {}
    for number in range(stations):
        districts.setdefault((f"r{number % 37}", f"d{number // 10_000}"), []).append(f"s{number}")
    codes = open_count(admin, CANDIDATES, districts, registered=600)
    timed(f"enter {stations} sheets", lambda: enter_all(ann, codes, SHEET, "entered_once"))
    return codes, admin, ann, bob, sue


def is_shut_out(clerk):
    """Asks for something that no clerk may have, since the refusal comes at once and changes nothing.

    It's 403 while her token works, and 401 afterwards. Her queue would step over every station first.
    """
    status, _ = send("GET", "/stations/s0/facts", token=clerk)
    assert status in (401, 403), status
    return status == 401


def expect_set_aside_once(codes, sue):
    def set_aside(code):
        facts = call("GET", f"/stations/{code}/facts", token=sue)["facts"]
        return tuple(fact["clerk"] for fact in facts if fact["kind"] == "set_aside")

    assert set(for_each(codes, set_aside)) == {("ann",)}


def while_another_clerk_works(stations):
    with Server():
        codes, admin, ann, bob, sue = enter_everywhere(stations)
        assert enter(bob, codes.pop(), SHEET) == "accepted"
        accepted, slowest = 1, 0
        with ThreadPoolExecutor(1) as desk:
            began = time.monotonic()
            job = desk.submit(timed, "disable ann", lambda: disable(admin, "ann"))
            for code in codes[:]:
                was_done, sent = job.done(), time.monotonic()
                was_out = is_shut_out(ann)
                outcome = enter(bob, code, SHEET)
                slowest = max(slowest, time.monotonic() - sent)
                assert was_out or (sent - began < 3 and not was_done), "ann is still in"
                if outcome == "accepted":
                    assert not was_out
                    accepted += 1
                    codes.remove(code)
                else:
                    assert outcome == "entered_once" or (outcome == "409 first_clerk_disabled" and not was_done)
                if was_done:
                    break
                time.sleep(1)

        print(f"{slowest:8.3f} s  bob's slowest entry", flush=True)
        job.result()  # This raises if the disabling got anything but 204.
        assert slowest <= 3
        assert call("GET", "/results")["total"]["stations"]["accepted"] == accepted
        expect_set_aside_once(codes, sue)


def through_a_kill(stations):
    with Server() as server:
        codes, admin, ann, bob, sue = enter_everywhere(stations)
        with ThreadPoolExecutor(1) as desk:
            job = desk.submit(disable, admin, "ann")
            while not job.done() and not is_shut_out(ann):
                pass
            server.kill()

        server.start()
        assert is_shut_out(ann)
        outcomes = for_each(codes, lambda code: enter(bob, code, SHEET))
        print(f"{outcomes.count('entered_once')} of {stations} entries were set aside before the kill", flush=True)
        assert set(outcomes) <= {"entered_once", "409 first_clerk_disabled"}

        timed("disable ann again", lambda: disable(admin, "ann"))
        assert call("GET", "/results")["publication"] == 1
        expect_set_aside_once(codes, sue)
