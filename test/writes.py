#!/usr/bin/env python3
"""Changes files after the deadline in each way that the kernel offers, on each file system that's at
hand, and checks that none is called on time.
"""
import mmap, os, pathlib, tempfile
from harness import deadline_now, stood


def write(file): file.write(b"final")
def truncate(file): file.truncate(2)
def allocate(file): os.posix_fallocate(file.fileno(), 0, 99)
def copy_range(file): os.copy_file_range(file.fileno(), file.fileno(), 2, 0, 3)


def splice(file):
    reader, writer = os.pipe()
    os.write(writer, b"final")
    os.splice(reader, file.fileno(), 5)


def write_mapping(file):
    with mmap.mmap(file.fileno(), 0) as mapping: mapping[:5] = b"final"


def read_then_write_mapping(file):
    with mmap.mmap(file.fileno(), 0) as mapping:
        assert mapping[:5] == b"draft"
        mapping[:5] = b"final"


ways = [write, truncate, allocate, copy_range, splice, write_mapping, read_then_write_mapping]
places = [".", "/dev/shm"]

for place in filter(lambda place: os.access(place, os.W_OK), places):
    with tempfile.TemporaryDirectory(dir=place) as top:
        group = pathlib.Path(top, "ash")
        group.mkdir()
        for way in ways: (group / way.__name__).write_bytes(b"draft")
        deadline = deadline_now()
        for way in ways:
            with open(group / way.__name__, "r+b", buffering=0) as file: way(file)
            assert (group / way.__name__).read_bytes() != b"draft"

        report = stood(top, deadline)
        assert ", 0 on time." in report, report
