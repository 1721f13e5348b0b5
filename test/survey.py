#!/usr/bin/env python3
"""Runs the built program on a big survey's ledger."""
from concurrent.futures import ThreadPoolExecutor

from harness import TOKENS, Server, Tablet, begin_ledger, run_on


def check_big_survey():
    """40 tablets at once use half of 2,000 ranges, whose 40 trenches have the longest names."""
    begin_ledger("survey", 900_000_000)
    trenches = [f"{i:064}" for i in range(40)]
    firsts = range(900_000_000, 900_040_000, 20)
    ranges = [(trenches[i % 40], f"{first}-{first + 9}") for i, first in enumerate(firsts)]
    for trench, numbers in ranges:
        printed = run_on("survey", "trench", trench, numbers)
        assert printed == [f"trench {trench} has {numbers}, with 10 left"]

    def lease_in_turn(name):
        tablet = Tablet(name)
        return [tablet.ask(f"REQUEST k{i} 10 {trenches[i % 40]}") for i in range(40) if i % 8 < 5]

    with Server("survey"), ThreadPoolExecutor(len(TOKENS)) as pool:
        replies = sum(pool.map(lease_in_turn, TOKENS), [])
        # No gap between two ranges has room for this.
        assert Tablet("tablet-0").ask("REQUEST wide 11")[2] == "900039990-900040000"

    used = {each for i, each in enumerate(ranges[:1600]) if i % 8 < 5}
    assert sorted((reply[5], reply[2]) for reply in replies) == sorted(used)
    with Server("survey"):
        listed = Tablet("tablet-0").ranges()
        assert listed == [[*each, "0" if each in used else "10"] for each in ranges]

    emptied = ["trench {} has {}, with 0 left".format(*each) for each in ranges if each not in used]
    printed = run_on("survey", "start-at", "999999999")
    assert printed == ["no new block starts below 999999999", *emptied]


check_big_survey()
