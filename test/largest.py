#!/usr/bin/env python3
# The most candidates and regions, the largest district and stations, and the longest codes.
import os

import night


def codes(kind, count):
    return [f"{kind}-{number}-".ljust(40, "x") for number in range(count)]


regions = codes("region", 200)
districts = {(region, "only"): [station] for region, station in zip(regions, codes("lone", 200))}
districts[regions[0], "largest"] = codes("station", 5000)
night.run(codes("candidate", 100), districts, registered=1_000_000)

os.environ["DATA"] = "disputed"
night.disagree(codes("candidate", 100), districts, registered=1_000_000)
