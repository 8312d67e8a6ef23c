"""A stand-in for a turbine controller, written from the layout in README.md.

    python3 demo/controller.py RING SLOTS PEAK_RATE SECONDS

It formats RING if that's missing, and writes through one tide: from nothing up to PEAK_RATE records
a second and back. Each time that it's started is a new run.
"""
import math
import mmap
import os
import random
import struct
import sys
import time
import zlib

HEADER_SIZE = 24


def format_ring(path, slot_count, slot_size=64):
    header = b"TIDELOG1" + struct.pack("<III", random.getrandbits(32), slot_size, slot_count)
    with open(path + ".new", "wb") as file:
        file.write(header + struct.pack("<I", zlib.crc32(header)))
        file.truncate(HEADER_SIZE + slot_count * slot_size)
    os.rename(path + ".new", path)


class Controller:
    def __init__(self, path):
        with open(path, "r+b") as file:
            self.memory = mmap.mmap(file.fileno(), 0)
        self.id, self.slot_size, self.slot_count = struct.unpack_from("<III", self.memory, 8)
        self.run, self.position = max(self.whole_records(), default=(0, 0))
        self.restart()

    def whole_records(self):
        for start in range(HEADER_SIZE, len(self.memory), self.slot_size):
            position, run = struct.unpack_from("<QI", self.memory, start)
            if (position,) == struct.unpack_from("<Q", self.memory, start + self.slot_size - 8):
                yield run, position

    def restart(self):
        self.run += 1
        self.number = 0

    def write(self, payload, step=None):
        """Writes a record from front to back, `step` bytes at a time."""
        self.position += 1
        body = struct.pack("<QIHH", self.position, self.run, self.number % 65536, len(payload))
        body += payload
        trailer = struct.pack("<IQ", zlib.crc32(body, self.id), self.position)
        slot = body.ljust(self.slot_size - 12, b"\0") + trailer
        start = HEADER_SIZE + (self.position - 1) % self.slot_count * self.slot_size
        step = step or self.slot_size - 8
        for at in range(0, self.slot_size, step):
            piece = slot[at:at + step]
            self.memory[start + at:start + at + len(piece)] = piece
        self.number += 1


def run_tide(path, slot_count, peak_rate, seconds):
    if not os.path.exists(path):
        format_ring(path, slot_count)
    controller = Controller(path)
    start = time.monotonic()
    while (elapsed := time.monotonic() - start) < seconds:
        angle = 2 * math.pi * elapsed / seconds
        due = peak_rate * seconds * (angle - math.sin(angle)) / (4 * math.pi)
        while controller.number < due:
            controller.write(b"rpm=%.2f" % (7 * (1 - math.cos(angle))))
        time.sleep(0.001)
    print(f"{path}: run {controller.run} wrote {controller.number} records")


if __name__ == "__main__":
    if len(sys.argv) != 5:
        sys.exit(__doc__)
    run_tide(sys.argv[1], int(sys.argv[2]), float(sys.argv[3]), float(sys.argv[4]))
