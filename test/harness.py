"""What the scripts here share, to run the built program, $PROGRAM."""
import os
import subprocess

PROGRAM = os.environ["PROGRAM"]

# A change for `bus` that leaves every other identifier with a constant payload.
HALF_CONSTANT = "if (n % 2 == 0) d = 0;"


def bus(first, end, change=""):
    """A command that prints the frames numbered from `first` up to `end`, as fast as it can.

    There's one each millisecond, from ten identifiers whose counters wrap every 11 minutes. `change`
    is awk code that may skip frame n, or set its time t, its identifier id or its payload d.
    """
    return (
        f"awk 'BEGIN {{ for (n = {first}; n < {end}; n++) {{"
        " t = 1000 + n / 1000; id = 256 + n % 10; d = int(n / 10) % 65536;"
        f" {change} printf \"%.6f %X %04X\\n\", t, id, d }} }}'"
    )


def start(*args):
    return subprocess.Popen([PROGRAM, *args], stdout=open("out", "w"), stderr=open("err", "w"))


def finish(process):
    """Returns the exit code, the summary line and the peak memory in MiB."""
    _, status, usage = os.wait4(process.pid, 0)
    summary = [line.strip() for line in open("out") if line.startswith("summary")]
    return os.waitstatus_to_exitcode(status), summary, usage.ru_maxrss / 1024
