#!/usr/bin/env python3
# Starts on data that was written by the release before third entries. There, dee entered 93 cast at
# n2 and n6, and was disabled. Then ann entered 71 for Ada at both, and bob's 70 got n2 held. They
# agreed on n1.
import os
import tarfile

from harness import Server, call, disable, enter, log_in, move, read_list

with tarfile.open(os.path.join(os.path.dirname(__file__), "earlier-data.tar.gz")) as earlier:
    earlier.extractall()
os.environ["DATA"] = "data"


def sheet(ada):
    return {"votes": {"ada": ada, "bo": 20}, "invalid": 2, "cast": 92}


def story(code):
    """Reads one fact at a time, so a set_aside isn't on its entry's page."""
    facts, page = [], {"next": ""}
    while "next" in page:
        page = call("GET", f"/stations/{code}/facts?limit=1&from={page['next']}", token=sue)
        facts += [(fact["kind"], fact["by"], fact.get("clerk")) for fact in page["facts"]]
    return facts


with Server() as server:
    admin, cy, sue = map(log_in, ["admin", "cy", "sue"])
    assert call("GET", "/results")["total"]["votes"] == {"ada": 70, "bo": 20}

    n2 = call("GET", "/stations/n2")
    assert (n2["status"], n2["doubt"]) == ("held", "entries_differ")
    assert enter(cy, "n2", {"round": 1, **sheet(70)}) == "409 entries_complete"

    entries = [{"by": "ann", "sheet": sheet(71)}, {"by": "bob", "sheet": sheet(70)}]
    hold = {**n2, "entries": entries, "differences": ["votes.ada"]}
    assert call("GET", "/holds", token=sue) == {"stations": [hold]}
    assert call("GET", "/queue", token=cy) == {"stations": [call("GET", "/stations/n6")]}

    start = [("entry", "dee", None), ("set_aside", "admin", "dee"), ("entry", "ann", None)]
    assert story("n2") == start + [("entry", "bob", None)]

    # Nothing says whether sue read ann's entry at n6 before the upgrade. She can't have read one
    # that's made after it, and cy can't have read any.
    assert enter(cy, "n3", {"round": 1, **sheet(70)}) == "entered_once"
    server.kill()
    server.start()
    for name, role in [("cy", "supervisor"), ("cy", "clerk"), ("sue", "clerk")]:
        move(admin, name, role)
    assert read_list("/queue?", cy) == ["n6"] and read_list("/queue?", sue) == ["n3"]
    assert enter(sue, "n6", {"round": 1, **sheet(71)}) == "409 figures_seen"

    disable(admin, "ann")
    assert enter(sue, "n6", {"round": 1, **sheet(71)}) == "409 figures_seen"
    move(admin, "sue", "supervisor")
    assert story("n6") == start + [("set_aside", "admin", "ann")]
