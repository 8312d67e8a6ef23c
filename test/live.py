#!/usr/bin/env python3
"""Follows real controllers, which write through mmap a few bytes at a time and restart now and then,
while the watcher is paused and killed. What's lost depends on timing, so this checks that the history
accounts for every record, and not how many were copied."""
import json
import multiprocessing
import os
import random
import signal
import subprocess
import sys
import time

sys.dont_write_bytecode = True
sys.path.insert(0, os.path.join(os.path.dirname(os.path.realpath(__file__)), "..", "demo"))
from controller import Controller, format_ring

PROGRAM = os.environ["PROGRAM"]
RUN_LENGTH = 70_000  # Each run wraps its counter.
RECORDS = 220_000
RINGS = {"tiny": 4, "small": 300, "large": 20_000}


def truth(position):
    run, number = divmod(position - 1, RUN_LENGTH)
    return run + 1, number % 65536, f"{position * 2654435761:030x}"


def write_all(name):
    controller = Controller(name)
    for position in range(1, RECORDS + 1):
        if controller.number == RUN_LENGTH:
            controller.restart()
        controller.write(truth(position)[2].encode(), step=8)
        if position % 100 == 0:
            time.sleep(0.001)


def label(position):
    run, sequence, _ = truth(position)
    return {"run": run, "sequence": sequence}


def check_history(name, lines):
    last, events, copied, qualifier = 0, [], 0, ""
    for line in lines:
        entry = json.loads(line)
        if entry["type"] != "record":
            del entry["noticed"], entry["check"]
            events.append(entry)
            continue

        position = entry["position"]
        assert position > last, entry
        assert (entry["run"], entry["sequence"], entry["text"]) == truth(position), entry

        if not last:
            first_run = entry["run"]

        expected = []
        has_restarted = last and truth(last)[0] != entry["run"]
        # Across a restart, that depends on whether the last record was still in the ring to be seen.
        is_exact = not has_restarted or all(event.get("is_exact", True) for event in events)
        if not is_exact:
            qualifier = "at least "
        if position > last + 1 or not is_exact:
            after = {"after": label(last)} if last else {}
            count = position - last - 1
            expected.append(dict(type="gap", **after, before=label(position), count=count, is_exact=is_exact))
        if has_restarted:
            expected.append(dict(type="restart", from_run=truth(last)[0], to_run=entry["run"]))
        assert events == expected, (events, expected)
        last, events, copied = position, [], copied + 1

    assert last == RECORDS and not events
    report = subprocess.check_output([PROGRAM, "report", "--history", "h", name], text=True)
    assert f"copied: {copied:,} record" in report and f"lost: {qualifier}{RECORDS - copied:,} record" in report
    assert f"restarts: {truth(RECORDS)[0] - first_run}" in report, report
    print(f"{name}: copied {copied} of {RECORDS}")


def main():
    for name, slot_count in RINGS.items():
        format_ring(name, slot_count)
    writers = [multiprocessing.Process(target=write_all, args=(name,)) for name in RINGS]
    for writer in writers:
        writer.start()

    follow = [PROGRAM, "follow", "--history", "h", *RINGS]
    while any(writer.is_alive() for writer in writers):
        watcher = subprocess.Popen(follow)
        try:
            time.sleep(random.uniform(0.2, 0.6))
            watcher.send_signal(signal.SIGSTOP)
            time.sleep(0.05)
            watcher.send_signal(signal.SIGCONT)
            time.sleep(random.uniform(0, 0.2))
            ending = random.choice([signal.SIGKILL, signal.SIGTERM])
            watcher.send_signal(ending)
            assert watcher.wait(60) == -ending
        finally:
            watcher.kill()

    subprocess.run([*follow, "--once"], check=True)
    for name in RINGS:
        check_history(name, open(f"h/{name}.jsonl"))


if __name__ == "__main__":
    main()
