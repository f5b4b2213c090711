#!/usr/bin/env python3
"""Changes a file after the deadline, on the real kernel, and checks that it isn't called on time."""
import datetime, mmap, os, pathlib, subprocess, tempfile, time


def read_then_write_mapping(file):
    with mmap.mmap(file.fileno(), 0) as mapping:
        assert mapping[:5] == b"draft"
        mapping[:5] = b"final"


ways = [read_then_write_mapping]
places = ["/dev/shm"]

for place in filter(lambda place: os.access(place, os.W_OK), places):
    with tempfile.TemporaryDirectory(dir=place) as top:
        group = pathlib.Path(top, "ash")
        group.mkdir()
        for way in ways: (group / way.__name__).write_bytes(b"draft")
        time.sleep(0.05)  # for the disk's clock to tick
        deadline = datetime.datetime.now(datetime.timezone.utc).isoformat()
        time.sleep(0.05)
        for way in ways:
            with open(group / way.__name__, "r+b", buffering=0) as file: way(file)
            assert (group / way.__name__).read_bytes() != b"draft"

        report = subprocess.run([os.environ["PROGRAM"], top, "-d", deadline],
                                check=True, stdout=subprocess.PIPE, text=True).stdout
        assert ", 0 on time." in report, report
