#!/usr/bin/env python3
"""Runs the built program, $PROGRAM, on real processes: back pressure, memory, long waits and signals."""
import os
import signal
import time

from harness import HALF_CONSTANT, bus, finish, start

# A change for `bus` that gives 4,000 frames a second, from 40 identifiers that are mostly constant.
BUSY = "t = n / 4000; id = n % 40; d = n % 4 ? 0 : n % 65536;"


def wait_until(condition):
    deadline = time.monotonic() + 30
    while not condition():
        assert time.monotonic() < deadline, "waited too long"
        time.sleep(0.02)


def faster_logger_is_held_back():
    fast = f"{bus(0, 200_000, BUSY)}; touch finished"
    slow = f"while [ ! -e go ]; do sleep 0.05; done; {bus(0, 200_000, BUSY)}"
    process = start(fast, slow)
    wait_until(lambda: "logger A is being held back" in open("err").read())
    assert not os.path.exists("finished"), "the faster logger ran ahead"
    open("go", "w").close()
    code, summary, _ = finish(process)
    assert (code, summary) == (0, ["summary matched=200000 differs=0 only-A=0 only-B=0 drift=0"])


def memory_stays_bounded():
    # Each logger prints about 90 MB, which is 20 minutes of a busy bus.
    lossy = bus(1, 4_800_001, BUSY + "if (n % 1000 == 0) continue;")
    code, summary, memory = finish(start(bus(1, 4_800_001, BUSY), lossy))
    assert code == 1, code
    assert summary == ["summary matched=4795200 differs=0 only-A=4800 only-B=0 drift=0"], summary
    assert memory < 50, f"{memory} MiB"


def late_start_is_found():
    for late in (11_000, 3_600_000):
        loggers = (bus(first, late + 19_000, HALF_CONSTANT) for first in (0, late))
        code, summary, memory = finish(start(*loggers))
        assert code == 1 and open("err").read() == "", code
        assert summary == [f"summary matched=19000 differs=0 only-A={late} only-B=0 drift=0"], summary
        assert memory < 50, f"{memory} MiB"


def stated_offset_allows_any_wait():
    # That's over an hour, which would otherwise be taken for clocks that are apart.
    late = 3_700_000
    end = late + 19_000
    loggers = bus(0, end, HALF_CONSTANT), bus(late, end, HALF_CONSTANT + "t -= 37;")
    code, summary, memory = finish(start("--offset", "-37s", "--tolerance", "1s", *loggers))
    assert code == 1 and open("err").read() == "", code
    assert summary == [f"summary matched=19000 differs=0 only-A={late} only-B=0 drift=0"], summary
    assert memory < 50, f"{memory} MiB"


def run_out_of_step_is_warned_of_once():
    loggers = bus(0, 30_000, HALF_CONSTANT), bus(2000, 30_000, HALF_CONSTANT + "t -= 2;")
    code, summary, _ = finish(start(*loggers))
    assert (code, summary) == (1, ["summary matched=28000 differs=14000 only-A=2000 only-B=0 drift=0"])
    assert open("err").read().count("--window") == 1


def endless_line_is_skipped():
    code, summary, memory = finish(start("head -c 200000000 /dev/zero; echo; echo 1 A", "echo 1 A"))
    assert (code, summary) == (2, ["summary matched=1 differs=0 only-A=0 only-B=0 drift=0"])
    assert memory < 50, f"{memory} MiB"


def interrupt_ends_the_loggers():
    process = start(*(f"echo 1 {id}; sleep 60 & echo $! > {id}.pid; wait" for id in "AB"))
    wait_until(lambda: all(os.path.exists(f"{id}.pid") and os.path.getsize(f"{id}.pid") for id in "AB"))
    process.send_signal(signal.SIGTERM)
    code, summary, _ = finish(process)
    assert code == -signal.SIGTERM, code
    assert summary == ["summary matched=0 differs=0 only-A=1 only-B=1 drift=0"], summary
    for id in "AB":
        assert not os.path.exists(f"/proc/{int(open(f'{id}.pid').read())}"), "a logger was left running"


faster_logger_is_held_back()
memory_stays_bounded()
late_start_is_found()
stated_offset_allows_any_wait()
run_out_of_step_is_warned_of_once()
endless_line_is_skipped()
interrupt_ends_the_loggers()
