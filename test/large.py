#!/usr/bin/env python3
"""Copies a ring of a million slots, and one of the largest slots, and reports on them. Then each
controller loses its run and takes the same number again. Last, the history is closed whole, and the ring
is copied afresh into parts."""
import json
import os
import subprocess
import sys

sys.dont_write_bytecode = True
sys.path.insert(0, os.path.join(os.path.dirname(os.path.realpath(__file__)), "..", "demo"))
from controller import Controller, format_ring


def totals_since(time, folder, name):
    command = [os.environ["PROGRAM"], "report", "--history", folder, "--since", time, name]
    report = subprocess.check_output(command, text=True)
    return [line.split(": ")[1] for line in report.splitlines() if f" since {time}: " in line]


def check(name, slot_count, slot_size, lost, payload):
    format_ring(name, slot_count, slot_size)
    controller = Controller(name)
    for _ in range(slot_count + lost):
        controller.write(payload)

    subprocess.run([os.environ["PROGRAM"], "follow", "--once", "--history", "h", name], check=True)
    report = subprocess.check_output([os.environ["PROGRAM"], "report", "--history", "h", name], text=True)
    assert f"copied: {slot_count:,} records\n  lost: {lost:,} records\n" in report, report
    with open(f"h/{name}.jsonl") as lines:
        assert json.loads(next(lines))["count"] == lost
        assert json.loads(next(lines))["hex"] == payload.hex()

    controller.position = controller.number = 0
    for _ in range(slot_count + lost + 1):
        controller.write(payload[:-1] + b"\xfe")

    subprocess.run([os.environ["PROGRAM"], "follow", "--once", "--history", "h", name], check=True)
    report = subprocess.check_output([os.environ["PROGRAM"], "report", "--history", "h", name], text=True)
    reused = (slot_count + lost - 1) % 65_536 + 1
    assert f"copied: {slot_count + 1:,} records\n  lost: at least {lost + reused:,} records\n" in report, report
    assert "restarts: 1\n" in report, report
    reused_at = next(line.split()[0] for line in report.splitlines() if "from run" in line)
    assert totals_since(reused_at, "h", name) == [f"at least {reused:,} records", "1"]

    totals = [line for line in report.splitlines() if line.startswith(("  copied", "  lost", "  restarts"))]
    size = os.path.getsize(f"h/{name}.jsonl")
    for folder in "h", "fresh":
        follow = [os.environ["PROGRAM"], "follow", "--once", "--history", folder, "--part-size", "1M", name]
        subprocess.run(follow, check=True)
    assert os.path.getsize(f"h/closed/{name}.000001.jsonl") == size
    os.remove(f"h/closed/{name}.000001.jsonl")
    report = subprocess.check_output([os.environ["PROGRAM"], "report", "--history", "h", name], text=True)
    assert report.splitlines()[1:5] == [*totals, "  closed parts: 1 (0 still here)"], report
    assert totals_since(reused_at, "h", name) == ["at least 0 records", "at least 0"]
    assert totals_since("9999-01-01T00:00:00Z", "h", name) == ["0 records", "0"]

    report = subprocess.check_output([os.environ["PROGRAM"], "report", "--history", "fresh", name], text=True)
    count = sum(part.startswith(name) for part in os.listdir("fresh/closed"))
    assert f"copied: {slot_count:,} records\n" in report, report
    assert count > 60 and f"closed parts: {count} ({count} still here)" in report, report
    os.remove(f"fresh/closed/{name}.000002.jsonl")
    assert totals_since("1970-01-01T00:00:00Z", "fresh", name) == [f"{lost + 1:,} records", "0"]


check("many", 1_000_000, 32, 1234, b"\xff" * 4)
check("wide", 600, 65_536, 7, b"\xff" * (65_536 - 28))
