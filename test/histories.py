#!/usr/bin/env python3
"""Plays random histories on the real file system, and checks each verdict against what happened.

Every write has contents of its own and every name is new, so a file's contents say where it's from.
"""
import datetime, itertools, os, pathlib, random, subprocess, time

GROUPS = 400
rng = random.Random(1)
serial = itertools.count()
touched = set()  # contents whose date was set to a late time, which can pass for an edit


def files(top): return sorted(path for path in top.rglob("*") if path.is_file())
def folders(top): return [top] + sorted(path for path in top.rglob("*") if path.is_dir())
def new_path(top): return rng.choice(folders(top)) / f"n{next(serial)}"
def write(path): path.write_text(str(next(serial)))
def backdate(path): os.utime(path, ns=(10**18 + 1, 10**18 + 1))
def held(top): return {str(path.relative_to(top)): path.read_text() for path in files(top)}
def outside(group): return pathlib.Path("outside") / group.name


def act(group):
    """Does one thing that a group or a teacher might."""
    file, inner = rng.choice(files(group)), folders(group)[1:]
    match rng.randrange(12):
        case 0: write(file)
        case 1: write(file); backdate(file)
        case 2: write(new_path(group))
        case 3: write(path := new_path(group)); backdate(path); backdate(path.parent)
        case 4: file.chmod(0o600)
        case 5: rng.choice(folders(group)).chmod(0o700)
        case 6: file.rename(new_path(group))
        case 7 if inner: rng.choice(inner).rename(group / f"n{next(serial)}")
        case 8: os.link(file, f"outside/n{next(serial)}")
        case 9: file.touch(); touched.add(file.read_text())
        case 10 if len(files(group)) > 1: file.unlink()
        case 11 if outside(group).exists():
            outside(group).rename(path := new_path(group))
            backdate(path.parent)


def all_times():
    return [(path, path.stat().st_mtime_ns, path.stat().st_ctime_ns)
            for path in [CLASS, *sorted(CLASS.rglob("*"))]]


def survey(deadline, *options):
    """Returns each group's verdicts by path."""
    before = all_times()
    run = subprocess.run([os.environ["PROGRAM"], CLASS, "-d", deadline, *options],
                         check=True, stdout=subprocess.PIPE, text=True)
    assert all_times() == before, "the survey changed a hand-in"
    verdicts = {}
    for line in run.stdout.splitlines():
        if line.startswith("Group "):
            found = verdicts[CLASS / line.split()[1].rstrip(",")] = {}
        elif line[:17].strip() in ("on time", "changed later", "unsettled"):
            assert line[17:] not in found, f"two verdicts: {line}"
            found[line[17:]] = line[:17].strip()
    for group in groups:
        assert verdicts[group].keys() == held(group).keys(), f"{group}: a file has no verdict"
    return verdicts


def pause(): time.sleep(0.05)  # for the disk's clock to tick


def work(who):
    pause()
    for group in who:
        for _ in range(rng.randrange(4)): act(group)
    pause()


CLASS = pathlib.Path("class")
groups = [CLASS / f"g{number}" for number in range(GROUPS)]
idle, busy = groups[:20], groups[20:]
for group in groups:
    group.mkdir(parents=True)
    for _ in range(3): new_path(group).mkdir()
    for _ in range(5): write(new_path(group))
    (outside(group) / "inner").mkdir(parents=True)
    write(outside(group) / "inner" / "prepared")

survey("2999-01-01 00:00Z", "--save", "before.json")
work(groups)
stood = {group: held(group) for group in groups}
deadline = datetime.datetime.now(datetime.timezone.utc).isoformat()
pause()
survey(deadline, "--save", "prompt.json")
touched.clear()
work(busy)
survey(deadline, "--save", "slow.json")
work(busy)

for earlier in ([], ["before"], ["slow"], ["slow", "before"], ["prompt"], ["slow", "prompt", "before"]):
    verdicts = survey(deadline, *(f"--earlier={name}.json" for name in earlier))
    seen = set()
    for group in groups:
        for path, contents in held(group).items():
            verdict, was_there = verdicts[group][path], contents in stood[group].values()
            where = f"{group}/{path} is {verdict}, with {earlier}"
            seen.add(verdict)
            if verdict == "on time": assert was_there, where
            if verdict == "on time" and not earlier: assert stood[group].get(path) == contents, where
            if verdict == "changed later": assert not was_there or contents in touched, where
            if group in idle: assert verdict == "on time", where

            # A survey that's taken before anyone acts settles everything.
            if "prompt" in earlier:
                assert verdict == ("on time" if was_there else "changed later"), where
    assert len(seen) == (2 if "prompt" in earlier else 3), f"only {seen}, with {earlier}"
