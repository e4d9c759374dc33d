#!/usr/bin/env python3
# Starts on data that was written by the release before third entries. There, dee entered 93 cast at
# n2 and n6, and was disabled. Then ann entered 71 for Ada at both, and bob's 70 got n2 held. They
# agreed on n1.
import os
import tarfile

import night
from night import call

with tarfile.open(os.path.join(os.path.dirname(__file__), "earlier-data.tar.gz")) as earlier:
    earlier.extractall()
os.environ["DATA"] = "data"


def sheet(ada):
    return {"votes": {"ada": ada, "bo": 20}, "invalid": 2, "cast": 92}


def story(code):
    """Reads one fact at a time, so a set_aside isn't on its entry's page."""
    facts, page = [], {"next": ""}
    while "next" in page:
        page = call("GET", f"/stations/{code}/facts?limit=1&from={page['next']}", token=sue)
        facts += [(fact["kind"], fact["by"], fact.get("clerk")) for fact in page["facts"]]
    return facts


server = night.start()
try:
    admin, cy, sue = map(night.log_in, ["admin", "cy", "sue"])
    assert call("GET", "/results")["total"]["votes"] == {"ada": 70, "bo": 20}

    n2 = call("GET", "/stations/n2")
    assert (n2["status"], n2["doubt"]) == ("held", "entries_differ")
    refused = call("POST", "/stations/n2/entries", {"round": 1, **sheet(70)}, cy, status=409)
    assert refused["error"] == "entries_complete"

    entries = [{"by": "ann", "sheet": sheet(71)}, {"by": "bob", "sheet": sheet(70)}]
    hold = {**n2, "entries": entries, "differences": ["votes.ada"]}
    assert call("GET", "/holds", token=sue) == {"stations": [hold]}
    assert call("GET", "/queue", token=cy) == {"stations": [call("GET", "/stations/n6")]}

    start = [("entry", "dee", None), ("set_aside", "admin", "dee"), ("entry", "ann", None)]
    assert story("n2") == start + [("entry", "bob", None)]

    # Nothing says whether sue read ann's entry at n6 before the upgrade. She can't have read one
    # that's made after it, and cy can't have read any.
    call("POST", "/stations/n3/entries", {"round": 1, **sheet(70)}, cy)
    server.kill()
    server.wait()
    server = night.start()
    for name, role in [("cy", "supervisor"), ("cy", "clerk"), ("sue", "clerk")]:
        night.move(admin, name, role)
    assert night.read_list("/queue?", cy) == ["n6"] and night.read_list("/queue?", sue) == ["n3"]
    refused = call("POST", "/stations/n6/entries", {"round": 1, **sheet(71)}, sue, status=409)
    assert refused["error"] == "figures_seen"

    call("POST", f"/accounts/{night.account_id(admin, 'ann')}/disable", token=admin)
    refused = call("POST", "/stations/n6/entries", {"round": 1, **sheet(71)}, sue, status=409)
    assert refused["error"] == "figures_seen"
    night.move(admin, "sue", "supervisor")
    assert story("n6") == start + [("set_aside", "admin", "ann")]
finally:
    server.kill()
