#!/usr/bin/env python3
"""Runs the built program with --by-id, on a bus that keeps sending new identifiers."""
from harness import bus, finish, start

LIMIT = 1_000_000


def fuzzed_id(number):
    """These are scattered over 29 bits, and all differ."""
    return number * 1_000_003 % 2**29


def fuzzed_bus(count):
    """A command that prints a frame with each of the first `count` of those, and then repeats one."""
    return bus(0, count + 1, f"t = n / 4000; id = n % {count} * 1000003 % 2^29;")


def line(name, matched):
    return f"totals id={name} matched={matched} differs=0 only-A=0 only-B=0 drift=0\n"


def check_totals(count):
    """Returns the peak memory in MiB."""
    code, summary, memory = finish(start("--by-id", fuzzed_bus(count), fuzzed_bus(count)))
    assert code == 0 and open("err").read() == "", code
    assert summary == [f"summary matched={count + 1} differs=0 only-A=0 only-B=0 drift=0"], summary
    report = open("out")
    for id in sorted(map(fuzzed_id, range(LIMIT))):
        assert next(report) == line(f"{id:03X}", 2 if id == 0 else 1), id
    if count > LIMIT:
        assert next(report) == line("other", count - LIMIT)
    assert next(report).startswith("summary ")
    return memory


at_limit, beyond = check_totals(LIMIT), check_totals(3 * LIMIT)
assert beyond < at_limit + 10 and beyond < 200, f"{at_limit} MiB, and then {beyond} MiB"
