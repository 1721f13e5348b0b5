#!/usr/bin/env python3
"""Runs the built program on a trench that has very many ranges."""
from concurrent.futures import ThreadPoolExecutor

from harness import TOKENS, Server, Tablet, begin_ledger, ends, run_on


def check_scattered_trench():
    """40 tablets at once take all that one trench has, in 2,000 ranges that are each too small."""
    begin_ledger("scattered", 900_000_000)
    trench = "t" * 64
    firsts = range(900_000_000, 902_000_000, 1000)
    ranges = [(first, first + i * 37 % 999) for i, first in enumerate(firsts)]
    for first, last in ranges:
        run_on("scattered", "trench", trench, f"{first}-{last}")

    def lease_in_turn(name):
        tablet = Tablet(name)
        return [ends(tablet.ask(f"REQUEST {i:064} 1000 {trench} or-fewer")[2]) for i in range(50)]

    with Server("scattered"), ThreadPoolExecutor(len(TOKENS)) as pool:
        leased = list(pool.map(lease_in_turn, TOKENS))

    assert sorted(sum(leased, [])) == ranges
    for blocks in leased:  # The largest go first, and the lowest of those.
        assert blocks == sorted(blocks, key=lambda block: (block[0] - block[1], block[0]))

    with Server("scattered"):
        assert [lease_in_turn(name) for name in TOKENS] == leased
        assert Tablet("tablet-0").ask(f"REQUEST more 1 {trench} or-fewer") == ["ERR", "exhausted"]


check_scattered_trench()
