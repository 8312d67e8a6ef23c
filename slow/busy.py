#!/usr/bin/env python3
"""Checks that a busy ring, north, loses nothing to what goes on beside it. These depend on real time, so
run them on a quiet machine:

    PROGRAM=$PWD/tmp/main slow/busy.py [CHECK...]
"""
import fcntl
import os
import signal
import subprocess
import sys
import tempfile
import time

sys.dont_write_bytecode = True
sys.path.insert(0, os.path.join(os.path.dirname(os.path.realpath(__file__)), "..", "demo"))
from controller import Controller, format_ring

PROGRAM = os.environ["PROGRAM"]
FOLLOW = [PROGRAM, "follow", "--history", "h"]
PAYLOAD = b"rpm=7.07"
SILENCE = "tidewatch: south: it hasn't answered for a second"
checks = {}


def check(function):
    checks[function.__name__] = function


def fill(name, slot_count, slot_size=64, payload=PAYLOAD):
    format_ring(name, slot_count, slot_size)
    controller = Controller(name)
    for _ in range(slot_count):
        controller.write(payload)


def expect_all(name, count):
    report = subprocess.check_output([PROGRAM, "report", "--history", "h", name], text=True)
    assert f"copied: {count:,} records\n  lost: 0 records\n" in report, report[:500]


def follow_north(slot_count, rate, seconds, arguments, wrapper=(), head_start=0):
    """Follows north while it's written, and returns what was logged."""
    format_ring("north", slot_count)
    controller = Controller("north")
    watcher = subprocess.Popen([*wrapper, *FOLLOW, *arguments, "north"], stderr=open("log", "w"))
    try:
        while not os.path.exists("h/north.checkpoint"):
            assert watcher.poll() is None
            time.sleep(0.001)

        time.sleep(head_start)
        start = time.monotonic()
        while controller.number < rate * seconds:
            while controller.number < rate * min(time.monotonic() - start, seconds):
                controller.write(PAYLOAD)
            time.sleep(0.001)

        time.sleep(0.5)
        peak = next(int(line.split()[1]) >> 10 for line in open(f"/proc/{watcher.pid}/status") if "VmHWM" in line)
        print(f"  at most {peak} MB of memory")
        assert peak < 400
        watcher.terminate()
        watcher.wait(5 if wrapper else 2)  # strace holds on to a thread whose call it has delayed.
    finally:
        watcher.kill()

    expect_all("north", rate * seconds)
    return [line.rstrip() for line in open("log") if not line.startswith("strace: ")]


def delaying(calls, delay, *options):
    return ["strace", "-Df", "--seccomp-bpf", "-qqo", "/dev/null", *options,
            "-e", f"trace={calls}", "-e", f"inject={calls}:delay_enter={delay}"]


@check
def lease():
    fill("south", 8)
    signal.signal(signal.SIGIO, signal.SIG_IGN)
    with open("south", "r+b") as south:
        fcntl.fcntl(south, fcntl.F_SETLEASE, fcntl.F_WRLCK)
        assert follow_north(500, 5000, 5, ["south"]) == [SILENCE]
        os.rename("h", "earlier")
        assert follow_north(500, 100, 50, ["south"]) == [SILENCE, "tidewatch: south: it's being followed again"]
    expect_all("south", 8)


@check
def slow_reads():
    fill("south", 8)
    for delay, log in ("3s", [SILENCE]), ("20ms", []):
        wrapper = delaying("read,pread64,preadv2", delay, "-P", os.path.abspath("south"))
        assert follow_north(500, 5000, 20, ["south"], wrapper) == log
        os.rename("h", delay)


@check
def keep_in_a_full_folder():
    os.makedirs("h/closed")
    for number in range(1, 100_001):
        open(f"h/closed/south.{number:06}.jsonl.gz", "w").close()
    follow_north(100_000, 50_000, 90, ["--part-size", "64K", "--keep", "100"])
    assert len(os.listdir("h/closed")) == 100_100


@check
def keep_many_parts():
    fill("north", 1_000_000, 40)
    times = []
    for keep in [], ["--keep", "50000"], ["--keep", "20000"]:
        start = time.monotonic()
        subprocess.run([*FOLLOW, "--once", "--part-size", "4K", *keep, "north"], check=True, capture_output=True)
        times.append(round(time.monotonic() - start, 1))
        os.rename("h", f"h{len(times)}")
    print(f"  {times} seconds")
    assert max(times) < 2 * times[0] and len(os.listdir("h3/closed")) == 20_000


def catch_up(idle, count, wrapper=()):
    # No ring is read until the last checkpoint's sync has ended, and that may be delayed.
    assert follow_north(500, 5000, 14, ["--max-wait", "10ms", *idle], wrapper, head_start=0.2) == []
    subprocess.run([*FOLLOW, "--once", *idle], check=True)
    for name in idle:
        expect_all(name, count)


@check
def idle_wide_ring():
    fill("south", 262_144, 4096, b"\xff" * 4068)
    catch_up(["south"], 262_144)


@check
def idle_ring_and_slow_syncs():
    fill("south", 8_000_000)
    catch_up(["south"], 8_000_000, delaying("fsync,fdatasync", "100ms"))


@check
def idle_ring_and_slow_writes():
    fill("south", 1_000_000)
    catch_up(["south"], 1_000_000, delaying("write,pwrite64", "200ms", "-P", os.path.abspath("h/south.jsonl")))


@check
def many_idle_rings():
    idle = [f"south{number}" for number in range(20)]
    for name in idle:
        fill(name, 1000, 65_536, b"\xff" * 65_508)
    catch_up(idle, 1000)


for name in sys.argv[1:] or checks:
    print(name, flush=True)
    with tempfile.TemporaryDirectory() as folder:
        os.chdir(folder)
        checks[name]()
