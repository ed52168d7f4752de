#!/usr/bin/env python3
"""Runs the built program, $PROGRAM, on long buses that have a moment's trouble."""
from harness import bus, finish, start


def logger(change, count=20_000):
    return bus(0, count, change)


def expect(code, counts, *args):
    actual, summary, memory = finish(start(*args))
    assert (actual, summary) == (code, [f"summary {counts}"]), (actual, summary, args)
    assert memory < 50, f"{memory} MiB"


def damage_is_reported():
    wraps = "d %= 16;"
    expect(1, "matched=20000 differs=2 only-A=0 only-B=0 drift=0",
           "--margin", "1s", logger(wraps), logger(f"{wraps} if (n < 2) d = 255;"))
    expect(1, "matched=20000 differs=10 only-A=0 only-B=0 drift=0",
           "--offset", "0s", logger(wraps), logger(f"{wraps} if (n >= 5000 && n < 5010) d = 255;"))


def gap_in_each_logger_is_found():
    for gap in (10, 2000):
        a, b = (logger(f"if (n % 10) d = 0; if (n >= {at} && n < {at + gap}) continue;")
                for at in (5000, 5000 + gap))
        expect(1, f"matched={20_000 - 2 * gap} differs=0 only-A={gap} only-B={gap} drift=0",
               "--offset", "0s", a, b)


def batches_give_no_finding():
    held = "d = int(n / 20);"
    expect(0, "matched=20000 differs=0 only-A=0 only-B=0 drift=0",
           "--tolerance", "32ms", logger(held), logger(f"{held} t = 1000 + (int(n / 16) + 1) * 0.016;"))


def reboot_is_waited_for():
    for lost, back in ((1100, 1005), (300_000, 1300)):
        count = 18_900 + lost
        reboots = f"if (n >= 5000 && n < {5000 + lost}) continue; if (n >= 5000) t -= {back};"
        expect(1, f"matched=18900 differs=0 only-A={lost} only-B=0 drift=1",
               logger("", count), logger(reboots, count))


damage_is_reported()
gap_in_each_logger_is_found()
batches_give_no_finding()
reboot_is_waited_for()
