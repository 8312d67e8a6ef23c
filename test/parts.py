#!/usr/bin/env python3
"""Follows live.py's controllers in parts, while the watcher is killed, its checkpoints are removed,
the parts are taken ashore in any order, and reports and second watchers are run beside it."""
import glob
import multiprocessing
import os
import random
import re
import signal
import subprocess
import sys
import time

sys.dont_write_bytecode = True
from live import PROGRAM, RINGS, check_history, format_ring, write_all

PART_SIZE = 64 * 1024
FOLLOW = [PROGRAM, "follow", "--history", "h", "--part-size", "64K", *RINGS]
ashore = {}
copied = dict.fromkeys(RINGS, 0)


def take_parts(share):
    for path in glob.glob("h/closed/*"):
        if random.random() < share:
            name = os.path.basename(path)
            assert name not in ashore, name
            with open(path) as part:
                ashore[name] = part.readlines()
            os.remove(path)


def check_report(name):
    report = subprocess.check_output([PROGRAM, "report", "--history", "h", name], text=True)
    count = int(re.search(r"copied: ([\d,]+) record", report)[1].replace(",", ""))
    assert count >= copied[name] and "damaged" not in report, report
    copied[name] = count


def joined(name):
    """Checks each of a history's files, and gives their lines without the carried ones."""
    count = sum(part.startswith(f"{name}.") for part in ashore)
    assert count > 0 or name != "large"  # How much the others lose depends on timing.
    files = [ashore[f"{name}.{number:06}.jsonl"] for number in range(1, count + 1)]
    for number, lines in enumerate([*files, open(f"h/{name}.jsonl").readlines()]):
        if number > 0:
            assert lines.pop(0).startswith(f'{{"type":"carried","parts":{number},')
        size, ends = 0, []
        for line in lines:
            size += len(line)
            if line.startswith('{"type":"record"') and size >= PART_SIZE:
                ends.append(size)
        assert ends == ([size] if number < count else []), (name, number, ends, size)
        yield from lines


def main():
    for name, slot_count in RINGS.items():
        format_ring(name, slot_count)
    subprocess.run([*FOLLOW, "--once"], check=True)
    writers = [multiprocessing.Process(target=write_all, args=(name,)) for name in RINGS]
    for writer in writers:
        writer.start()

    while any(writer.is_alive() for writer in writers):
        for path in glob.glob("h/*.checkpoint"):
            os.remove(path)
        watcher = subprocess.Popen(FOLLOW)
        try:
            # It has every history open once it has saved their checkpoints.
            while len(glob.glob("h/*.checkpoint")) < len(RINGS):
                assert watcher.poll() is None
                time.sleep(0.005)

            end = time.monotonic() + random.uniform(0.1, 0.4)
            while time.monotonic() < end:
                take_parts(0.3)
                name = random.choice(list(RINGS))
                check_report(name)
                second = subprocess.run([PROGRAM, "follow", "--once", "--history", "h", name], capture_output=True)
                assert second.returncode == 3 and b"in use by another watcher" in second.stderr, second

            watcher.kill()
            assert watcher.wait(60) == -signal.SIGKILL
        finally:
            watcher.kill()

    subprocess.run([*FOLLOW, "--once"], check=True)
    take_parts(1)
    assert not glob.glob("h/*.closing")
    for name in RINGS:
        check_history(name, joined(name))


if __name__ == "__main__":
    main()
