#!/usr/bin/env python3
"""Surveys a large class, a very deep hand-in, and a file that's being written all the while."""
import json, os, pathlib, subprocess, threading
from harness import command, deadline_now, stood


def expect_on_time(count, *arguments):
    report = stood(*arguments)
    assert report.count("\n  on time  ") == count, report[:2000]


for group in range(100):
    for folder in range(25):
        os.makedirs(path := f"large/g{group}/d{folder}")
        for file in range(20): pathlib.Path(f"{path}/f{file}").write_text(f"{path} {file}")
deadline = deadline_now()
expect_on_time(50_000, "large", deadline, "--save", "large.json")
subprocess.run(["chmod", "-R", "go-rx", "large"], check=True)
expect_on_time(0, "large", deadline)
expect_on_time(50_000, "large", deadline, "--earlier", "large.json")

pathlib.Path("roster.txt").write_text("".join(f"g{group}={deadline}\n" for group in range(5000)))
rows = stood("large", deadline, "--earlier", "large.json", "--roster", "roster.txt", "--gradebook",
             "--require=*", "--require=d1*/f*9", "--require=report.txt")
assert rows.count(",absent,on time,on time,absent\n") == 100 and rows.count(",no folder,,,\n") == 4900, rows[:2000]

# The report is written as a new file and then over itself, but not over the survey.
for _ in range(2):
    expect_on_time(0, "large", deadline, "--earlier", "large.json", "-o", "large.txt")
    assert pathlib.Path("large.txt").read_text().count("\n  on time  ") == 50_000
stood("large", deadline, "-o", "large.json", code=2)

# There's work at each level, down to a path that's longer than any that the system accepts whole.
os.makedirs("deep/ash")
level = os.open("deep/ash", os.O_RDONLY)
for _ in range(4400):
    os.mkdir("d", dir_fd=level)
    below = os.open("d", os.O_RDONLY, dir_fd=level)
    os.close(level)
    level = below
    os.close(os.open("work", os.O_CREAT, dir_fd=level))
report = stood("deep", deadline_now(), code=1)
assert "513 files: 0 changed later, 1 unsettled, 512 on time." in report, report[:2000]
subprocess.run(["rm", "-rf", "deep", "large"], check=True)

# The writer starts as the survey does. If the survey sees an early status change, it has to have
# seen the early contents too.
os.makedirs("busy/ash")
video = pathlib.Path("busy/ash/video")
video.write_bytes(bytes(1 << 27))
deadline = deadline_now()
stood("busy", deadline, "--save", "quiet.json")


def overwrite_the_end():
    with video.open("r+b") as file:
        file.seek(-4, os.SEEK_END)
        file.write(b"late")


writer = threading.Timer(0.03, overwrite_the_end)
writer.start()
# The exit code says whether the write came during the read, which is left to chance.
subprocess.run(command("busy", deadline, "--save", "busy.json"), capture_output=True)
writer.join()
quiet, busy = (json.load(open(name))["groups"][0]["files"][0] for name in ("quiet.json", "busy.json"))
assert busy["status"]["changed"] != quiet["status"]["changed"] or busy["sha256"] == quiet["sha256"]
