"""Two whole election nights, which test/largest.py and slow/national.py run at their own sizes."""
import random
from collections import Counter

from harness import Server, call, disable, enter, enter_all, for_each, hire, log_in, move, open_count, read_list, timed


def run(candidates, districts, registered):
    """Two clerks agree on every station's sheet, and the first candidate wins."""
    with Server() as server:
        admin = log_in("admin")
        clerks = [hire(admin, "ann"), hire(admin, "bob")]
        codes = open_count(admin, candidates, districts, registered)

        # A clerk enters nonsense at every station, and is disabled.
        cy = hire(admin, "cy")
        nonsense = {"round": 1, "votes": dict.fromkeys(candidates, 999), "invalid": 0, "cast": 1}
        enter_all(cy, codes, nonsense, "entered_once")
        timed(f"set {len(codes)} entries aside", lambda: disable(admin, "cy"))
        server.kill()
        timed("start again after that", server.start)
        assert call("GET", "/stations?status=entered_once")["stations"] == []
        assert call("GET", "/results")["publication"] == 1

        def count(code):
            draw = random.Random(code)
            votes = {each: draw.randrange(registered // 2 // len(candidates)) for each in candidates}
            votes[candidates[0]] += registered // 2
            sheet = {"round": 1, "votes": votes, "invalid": 0, "cast": sum(votes.values())}
            outcomes = [enter(clerk, code, sheet) for clerk in clerks]
            assert outcomes == ["entered_once", "accepted"], outcomes
            return votes

        sheets = timed(f"enter {len(codes)} sheets twice", lambda: for_each(codes, count))
        expected = Counter()
        for votes in sheets:
            expected.update(votes)

        results = timed("read the results", lambda: call("GET", "/results"))
        assert results["total"]["votes"] == expected
        assert results["verdict"] == {"status": "won", "winner": candidates[0]}
        assert results["publication"] == len(codes) + 1
        halfway = timed("read earlier results", lambda: call("GET", f"/results?at={len(codes) // 2 + 1}"))
        assert halfway["total"]["stations"]["accepted"] == len(codes) // 2
        for path in ["/publications", "/stations", f"/regions/{results['regions'][0]['code']}"]:
            timed(f"read a page of {path}", lambda: call("GET", f"{path}?limit=500"))

        server.kill()
        timed("start again after a kill", server.start)
        assert call("GET", "/results") == results
        assert call("GET", f"/results?at={halfway['publication']}") == halfway

        server.stop()


def disagree(candidates, districts, registered):
    """Every clerk enters other figures at every station, until all are held."""
    with Server() as server:
        admin = log_in("admin")
        ann, bob, cy, dee = (hire(admin, name) for name in ["ann", "bob", "cy", "dee"])
        sue = hire(admin, "sue", "supervisor")
        codes = sorted(open_count(admin, candidates, districts, registered))

        def sheet(figure):
            return {"round": 1, "votes": dict.fromkeys(candidates, figure), "invalid": 0, "cast": 1}

        def count_facts(code):
            return len(call("GET", f"/stations/{code}/facts", token=sue)["facts"])

        enter_all(ann, codes, sheet(1_000_000_000), "entered_once")
        assert read_list("/queue?", ann) == []
        enter_all(bob, codes, sheet(999_999_999), "disputed")
        assert read_list("/queue?", bob) == read_list("/queue?status=disputed&", ann) == []
        assert read_list("/queue?", cy) == codes

        # A supervisor reads every dispute, and so has none to enter as a clerk.
        assert set(timed(f"read {len(codes)} disputes", lambda: for_each(codes, count_facts))) == {2}
        timed("move a supervisor who has read them all", lambda: move(admin, "sue", "clerk"))
        assert read_list("/queue?", sue) == []
        move(admin, "sue", "supervisor")
        timed("move a clerk who has entered them all", lambda: move(admin, "ann", "supervisor"))

        timed(f"set {len(codes)} disputed entries aside", lambda: disable(admin, "ann"))
        assert read_list("/queue?status=entered_once&", cy) == codes

        enter_all(cy, codes, sheet(999_999_998), "disputed")
        enter_all(dee, codes, sheet(999_999_997), "held")
        server.kill()
        timed("start again after a kill", server.start)
        assert read_list("/holds?", sue) == codes
        [hold] = call("GET", "/holds?limit=1", token=sue)["stations"]
        assert [entry["by"] for entry in hold["entries"]] == ["bob", "cy", "dee"]
        assert hold["differences"] == [f"votes.{code}" for code in candidates]
