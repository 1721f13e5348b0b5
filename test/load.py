#!/usr/bin/env python3
"""Runs the built server on real sockets and a real disk: kills, the largest sizes, short memory."""
import itertools
import os
import select
import signal
import threading
import time
from concurrent.futures import ThreadPoolExecutor
from pathlib import Path

from harness import TOKENS, Server, Tablet, begin_ledger, ends


def check_kills_under_load():
    """Every tablet asks for blocks as fast as it can, and the server is killed three times."""
    begin_ledger("busy", 1)
    heard = {name: {} for name in TOKENS}

    def ask_until_killed(name, tablet, progress):
        try:
            # This begins with the request that the last kill left unanswered.
            for i in itertools.count(len(heard[name])):
                status, key, block, *_ = tablet.ask(f"REQUEST k{i} {1 + i % 50}")
                assert status == "OK"
                heard[name][key] = block
                progress.release()
        except ConnectionError:
            pass

    for _ in range(3):
        progress = threading.Semaphore(0)
        with ThreadPoolExecutor(len(TOKENS)) as pool, Server("busy"):
            tablets = {name: Tablet(name) for name in TOKENS}
            runs = [pool.submit(ask_until_killed, *each, progress) for each in tablets.items()]
            for _ in range(1000):
                assert progress.acquire(timeout=60)
        for run in runs:
            run.result()

    with Server("busy") as server:
        blocks = []
        for name in TOKENS:
            saved = Tablet(name).leases()
            assert all(saved[key][0] == block for key, block in heard[name].items())
            assert len(saved) - len(heard[name]) in (0, 1)
            blocks += [ends(lease[0]) for lease in saved.values()]
        blocks.sort()
        assert all(a[1] + 1 == b[0] for a, b in zip(blocks, blocks[1:]))

        server.send_signal(signal.SIGTERM)
        assert server.wait(timeout=10) == 0


def check_largest_sizes():
    """One tablet fills its quota with the last numbers, and breaks up a whole page of its leases."""
    begin_ledger("large", 990_000_000)
    keys = [f"{i:064}" for i in range(10_000)]
    expected = {}

    def lease_and_break_up(own_keys):
        tablet = Tablet("tablet-0")
        for key in own_keys:
            status, _, *expected[key] = tablet.ask(f"REQUEST {key} 1000")
            assert status == "OK"

        first, last = ends(expected[own_keys[0]][0])
        unused = [f"{number}-{number}" for number in range(first, last, 2)]
        for each in unused:
            assert tablet.ask(f"RETURN {own_keys[0]} {each}")[0] == "OK"
        expected[own_keys[0]][2] = ",".join(unused)

    with Server("large"), ThreadPoolExecutor(100) as pool:
        list(pool.map(lease_and_break_up, [keys[i::100] for i in range(100)]))

    with Server("large"):
        assert Tablet("tablet-0").leases() == expected
        assert Tablet("tablet-0").ask("REQUEST more 1") == ["ERR", "over_quota"]
        assert Tablet("tablet-1").ask("REQUEST more 1") == ["ERR", "exhausted"]
    return expected


def wait_until_memory_is_short(log):
    """A check of what happens then would show nothing if it never was."""
    deadline = time.monotonic() + 60
    while "waiting for memory" not in log.read_text():
        assert "stopped" not in log.read_text() and time.monotonic() < deadline, log.read_text()
        time.sleep(0.05)


def check_slow_readers(ledger, leases):
    """Clients ask for 800 of the largest pages, of 1 MB each, and read none. The server has 64 MB."""
    log = Path("slow-readers.log")
    with log.open("w") as output, Server(ledger, log=output, STET_MEMORY="64M"):
        slow = [Tablet("tablet-0") for _ in range(100)]
        for tablet in slow:
            tablet.socket.sendall(b"LIST\n" * 8)

        wait_until_memory_is_short(log)

        key, lease = next(iter(leases.items()))
        assert Tablet("tablet-0").ask(f"REQUEST {key} 1000") == ["OK", key, *lease]

        # Each of them is sent a page or is turned away. Once they've gone, lists work as before.
        for tablet in slow:
            assert select.select([tablet.socket], [], [], 60)[0]
        for tablet in slow:
            tablet.close()
        assert Tablet("tablet-0").leases() == leases

    assert "stopped" not in log.read_text(), log.read_text()


def fill_quota(name):
    def ask_for_share(_):
        tablet = Tablet(name)
        for _ in range(100):
            assert tablet.ask(f"REQUEST {os.urandom(32).hex()} 1")[0] == "OK"

    with ThreadPoolExecutor(100) as pool:
        list(pool.map(ask_for_share, range(100)))


def lease_and_return(name, leases, ranges):
    """Gives the tablet leases with the longest keys, and this many returned ranges in each."""
    tablet, held = Tablet(name), {}
    for key in (f"{i:064}" for i in range(leases)):
        _, _, *held[key] = tablet.ask(f"REQUEST {key} 1000")
        first, _ = ends(held[key][0])
        for number in range(first, first + 2 * ranges, 2):
            _, _, *held[key] = tablet.ask(f"RETURN {key} {number}-{number}")
    return held


def check_crowded_memory():
    """Other tablets' 80,000 leases leave a server of 16 MB no room for the largest page.

    Only a page with over 1,000 returned ranges may have to wait. All else is answered as usual.
    """
    begin_ledger("crowded", 100_000_000)
    shapes = {"tablet-0": (0, 0), "tablet-1": (1, 0), "tablet-2": (2, 500), "tablet-3": (101, 10)}
    with Server("crowded"):
        held = {name: lease_and_return(name, *shape) for name, shape in shapes.items()}
        lease_and_return("tablet-4", leases=3, ranges=334)
        for name in list(TOKENS)[-8:]:
            fill_quota(name)

    log = Path("crowded.log")
    with log.open("w") as output, Server("crowded", log=output, STET_MEMORY="16M"):
        waiting = Tablet("tablet-4")
        waiting.socket.sendall(b"LIST\n")
        wait_until_memory_is_short(log)

        for name, leases in held.items():
            tablet = Tablet(name)
            assert tablet.leases() == leases
            for key, lease in leases.items():
                assert tablet.ask(f"REQUEST {key} 1000") == ["OK", key, *lease]


check_kills_under_load()
largest_leases = check_largest_sizes()
check_slow_readers("large", largest_leases)
check_crowded_memory()
