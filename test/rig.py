#!/usr/bin/env python3
"""Runs the built program with --for and --margin, in real time and on long leads and tails."""
import collections
import sys
import time

from harness import HALF_CONSTANT, bus, finish, start


def live_bus(epoch, delay=0, dropped=-1):
    """A command that waits, and then prints a frame each real millisecond until it's stopped."""
    return f"""{sys.executable} -uc '
import time
time.sleep({delay})
n = int((time.time() - {epoch}) * 1000)
while True:
    time.sleep(max({epoch} + n / 1000 - time.time(), 0))
    if n != {dropped}:
        print("%.6f %X %04X" % (n / 1000, 256 + n % 10, n // 10))
    n += 1'"""


def last_line():
    return collections.deque(open("out"), maxlen=1)[0].strip()


def live_run_gets_a_verdict():
    # The margin is wide, so that a busy machine can't make either logger too late.
    for dropped, expected_code, only_a in ((-1, 0, 0), (3000, 1, 1)):
        epoch = time.time()
        loggers = live_bus(epoch), live_bus(epoch, delay=0.3, dropped=dropped)
        code, summary, _ = finish(start("--for", "6s", "--margin", "2.5s", "--offset", "0s", *loggers))
        assert time.time() - epoch >= 6
        assert code == expected_code and open("err").read() == "", code
        assert summary[0].endswith(f" differs=0 only-A={only_a} only-B=0 drift=0"), summary


def long_edges_take_no_memory():
    # A's lead, a gap in B and B's tail are all within the margin, and only the gap is reported.
    a = bus(0, 2_520_000, HALF_CONSTANT)
    b = f"{bus(2_000_000, 2_010_000, HALF_CONSTANT)}; {bus(2_510_000, 4_520_000, HALF_CONSTANT)}"
    code, summary, memory = finish(start("--offset", "0s", "--margin", "1h", a, b))
    assert (code, summary) == (1, ["summary matched=20000 differs=0 only-A=500000 only-B=0 drift=0"])
    assert last_line() == "edges lead-A=2000000 lead-B=0 tail-A=0 tail-B=2000000 head-start=2000.000000"
    assert memory < 50, f"{memory} MiB"


live_run_gets_a_verdict()
long_edges_take_no_memory()
