#!/usr/bin/env python3
# A large country: 18 candidates, 37 regions and 177,600 stations. It takes a few minutes. Run it in
# an empty folder, with the built server's path in PROGRAM and a free port in PORT.
import os
import sys

sys.path.insert(0, os.path.join(os.path.dirname(__file__), "..", "test"))
import night

districts = {
    (f"r{region}", f"d{district}"): [f"s{region}-{district}-{station}" for station in range(240)]
    for region in range(37)
    for district in range(20)
}
candidates = [f"c{number}" for number in range(18)]
night.run(candidates, districts, registered=600)

os.environ["DATA"] = "disputed"
night.disagree(candidates, districts, registered=600)
