"""What the scripts here share, to run the built program, $PROGRAM."""
import os
import subprocess

PROGRAM = os.environ["PROGRAM"]


def bus(first, end, epoch=0):
    """A command that prints a frame each millisecond. Its counters wrap every 11 minutes."""
    return (
        f"awk 'BEGIN {{ for (n = {first}; n < {end}; n++) printf \"%.6f %X %04X\\n\","
        f" (n - {epoch}) / 1000, 256 + n % 10, n % 2 ? int(n / 10) % 65536 : 0 }}'"
    )


def start(*args):
    return subprocess.Popen([PROGRAM, *args], stdout=open("out", "w"), stderr=open("err", "w"))


def finish(process):
    """Returns the exit code, the summary line and the peak memory in MiB."""
    _, status, usage = os.wait4(process.pid, 0)
    summary = [line.strip() for line in open("out") if line.startswith("summary")]
    return os.waitstatus_to_exitcode(status), summary, usage.ru_maxrss / 1024
