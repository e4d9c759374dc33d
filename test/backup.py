#!/usr/bin/env python3
# Follows README.md's steps for backing up and restoring, and shows the two limits that it gives.
import glob
import os
import subprocess
import time

from harness import Server, call, hire, log_in, open_count

SHEET = {"round": 1, "votes": {"ada": 70, "bo": 20}, "invalid": 2, "cast": 92}


def shell(commands):
    subprocess.run(commands, shell=True, check=True)


def count(codes):
    for code in codes:
        for clerk in clerks:
            call("POST", f"/stations/{code}/entries", SHEET, clerk)


def latest():
    return call("GET", "/results")["publication"]


def cut_journal():
    """Keeps half of what it holds. A running server's ends with room that's been set aside."""
    journal = max(glob.glob("data/state.[01]"), key=os.path.getsize)
    with open(journal, "rb") as file:
        os.truncate(journal, len(file.read().rstrip(b"\0")) // 2)


os.environ["DATA"] = "data"
with Server() as server:
    os.environ["DATA_THERE"] = "1"
    admin = log_in("admin")
    clerks = [hire(admin, "ann"), hire(admin, "bob")]
    districts = {(region, "hills"): [f"{region}-{number}" for number in range(101)] for region in ["north", "south"]}
    codes = open_count(admin, ["ada", "bo"], districts, registered=100)
    count(codes[:20])
    backed_up = call("GET", "/results")

    server.stop()
    shell("cp -a data backup-21 && diff -r data backup-21 && sync")
    server.start()
    count(codes[20:200])
    assert latest() == 201

    # After a kill, a journal that's cut short still starts, at an earlier publication.
    server.kill()
    cut_journal()
    server.start()
    assert latest() < 201

    server.stop()
    shell("mv data data-before-restore && cp -a backup-21 data && diff -r backup-21 data && sync")
    server.start()
    assert call("GET", "/results") == backed_up
    call("GET", "/results?at=201", status=404)
    count(codes[20:21])
    assert latest() == 22

    # The health check doesn't notice that nothing can be saved.
    os.rename("data", "moved")
    time.sleep(1)  # The store takes a few milliseconds to notice, and meanwhile saves in the moved folder.
    call("POST", f"/stations/{codes[21]}/entries", SHEET, clerks[0], status=503)
    call("GET", "/healthz", status=200)
    server.stop()

    # The same cut is refused in a copy that was made after a clean stop.
    shell("cp -a backup-21 data")
    cut_journal()
    refused = subprocess.run([os.environ["PROGRAM"]], capture_output=True, text=True, timeout=30)
    assert refused.returncode != 0 and "is cut short" in refused.stderr
