#!/usr/bin/env python3
"""Plays random histories on the real file system, and checks each verdict against what happened.

Every write has contents of its own, but for copies and the starter file that all groups get. What
happened is recorded as it's done, and never read from the file times.
"""
import collections, itertools, os, pathlib, random, re, shutil, subprocess
from harness import ABSENT, CHANGED, ON_TIME, UNSETTLED, VERDICTS, Report, deadline_now, pause, rows_of, run_tests, stood

rng = random.Random(1)
serial = itertools.count()
File = collections.namedtuple("File", "inode birth contents")
births = collections.Counter()  # how often each inode's number has been given to a new file
PATTERNS = ["starter", "n*1", "n*2/", "*/n*3", "*/*/*", "*/inner/prepared"]


def files(top): return sorted(path for path in top.rglob("*") if path.is_file())
def folders(top): return [top] + sorted(path for path in top.rglob("*") if path.is_dir())
def new_name(): return f"n{next(serial)}"
def matches(pattern, path): return re.match(pattern.rstrip("/").replace("*", "[^/]*") + "(/|$)", path)


class Group:
    def __init__(self, home, outside):
        self.top, self.outside = home / new_name(), outside
        self.prepared = outside / new_name()
        self.written = set()     # the inodes that were written or touched since the deadline
        self.dated_late = set()  # those of them that weren't backdated afterward
        self.copied = set()      # contents that more than one file has had
        self.drafts = []         # where a file was set aside, and the name that it had
        self.is_idle = False     # It does nothing after its deadline.
        self.surveyed = {}       # what it held at each saved survey
        self.extension = None
        self.was_moved = False
        self.prompt = None       # the survey that was saved just after its deadline
        self.missed_by = set()   # surveys after its deadline that came before its folder did

        self.top.mkdir(parents=True)
        for _ in range(3): self.new_path().mkdir()
        for _ in range(4): self.write(self.new_path())
        self.write(self.top / "starter", "starter")
        (self.prepared / "inner").mkdir(parents=True)
        (self.prepared / "inner" / "prepared").write_text(new_name())

    def new_path(self): return rng.choice(folders(self.top)) / new_name()

    def held(self):
        return {str(path.relative_to(self.top)): File(inode, births[inode], path.read_text())
                for path in files(self.top) for inode in [path.stat().st_ino]}

    def stamp(self, path):
        self.written.add(path.stat().st_ino)
        self.dated_late.add(path.stat().st_ino)

    def write(self, path, contents=None):
        is_new = not path.exists()
        path.write_text(contents or new_name())
        if is_new: births[path.stat().st_ino] += 1
        self.stamp(path)

    def backdate(self, path):
        os.utime(path, ns=(10**18 + 1, 10**18 + 1))
        self.dated_late.discard(path.stat().st_ino)

    def act(self):
        """Does one thing that a group or a teacher might."""
        file, inner = rng.choice(files(self.top)), folders(self.top)[1:]
        others = [other for other in files(self.top) if other != file]
        twins = [other for other in others if other.read_text() == file.read_text()]
        match rng.randrange(20):
            case 0: self.write(file)
            case 1: self.write(file); self.backdate(file)
            case 2: self.write(self.new_path())
            case 3: self.write(path := self.new_path()); self.backdate(path); self.backdate(path.parent)
            case 4: file.chmod(0o600)
            case 5: rng.choice(folders(self.top)).chmod(0o700)
            case 6: file.rename(self.new_path())
            case 7 if inner: rng.choice(inner).rename(self.top / new_name())
            case 8: os.link(file, self.outside / new_name())
            case 9: file.touch(); self.stamp(file)
            case 10 if others: file.unlink()
            case 11 if self.prepared.exists():
                self.prepared.rename(path := self.new_path())
                self.backdate(path.parent)
            case 12: self.copy(file)
            case 13: self.copy(file); file.chmod(0o640)
            case 14 if others: file.replace(rng.choice(others))
            case 15: self.copy(file.rename(self.new_path()), file)
            case 16 if twins: file.replace(rng.choice(twins))
            case 17: self.drafts.append((file.rename(self.new_path()), file)); self.write(file)
            case 18 if self.drafts:
                draft, name = self.drafts.pop()
                if draft.exists() and name.exists(): draft.replace(name)
            case 19 if others: self.swap(file, rng.choice(others))

    def copy(self, file, to=None):
        self.write(to or file.with_name(new_name()), file.read_text())
        self.copied.add(file.read_text())

    def swap(self, file, other):
        spare = file.rename(self.new_path())
        other.rename(file)
        spare.rename(other)

    def touch_all(self):
        """The teacher does this, so it's no edit of the group's, and it hides those that were."""
        for path in files(self.top): path.touch()
        self.dated_late.clear()

    def move(self, to): self.top, self.was_moved = self.top.rename(to), True

    def pass_deadline(self):
        self.stood, self.early_surveys = self.held(), set(self.surveyed)
        self.written.clear()
        self.dated_late.clear()

    def is_intact(self, file): return file in self.stood.values() and file.inode not in self.written

    def check(self, path, file, verdict, evidence, earlier):
        was_there = any(file.contents == then.contents for then in self.stood.values())
        is_intact = self.is_intact(file)

        # Rules 2 and 3.
        if verdict == ON_TIME: assert was_there
        if verdict == ON_TIME and not earlier: assert self.stood.get(path) == file
        if verdict == ON_TIME: assert self.missed_by.isdisjoint(earlier)

        # Rule 1.
        if verdict == CHANGED: assert not is_intact

        # A program that settled nothing would keep all of those.
        if self.is_idle: assert verdict == ON_TIME
        if file.inode in self.dated_late and not earlier: assert verdict == CHANGED

        # A survey that's taken before anyone acts settles everything but a rename onto a name. A
        # late copy is on time only if it stands in for its original.
        if self.prompt not in earlier: return
        if not was_there: assert verdict == CHANGED
        elif self.stood.get(path, file).contents != file.contents:
            assert verdict != ON_TIME and "saw other contents" in evidence
            if is_intact: self.check_replacement(file, verdict, evidence)
        elif is_intact or file.contents not in self.copied: assert verdict == ON_TIME
        else: assert verdict != UNSETTLED

    def check_replacement(self, file, verdict, evidence):
        old_name = next(path for path, then in self.stood.items() if then == file)
        assert verdict == UNSETTLED
        assert f'"{old_name}"' in evidence and "it replaced was on time" in evidence

    def check_summary(self, told, earlier):
        now = self.held()
        held = {path: file.contents for path, file in now.items()}
        was_held = {path: file.contents for path, file in self.stood.items()}
        if self.is_idle and not self.was_moved: assert "This is exactly" in told
        if "This is exactly" in told: assert held == was_held
        if "No file has been added" in told: assert held.keys() == was_held.keys()

        # A file that a survey saw, and that was only renamed, is never called missing.
        views = [self.surveyed.get(name, {}) for name in earlier]
        for path in re.findall('shows that "(.*?)".*hasn\'t been found', told):
            assert any(path in view and view[path] not in now.values() for view in views), told

        # If it took another's name, the summary says that the other has been replaced.
        for path, file in now.items() if self.prompt in earlier else ():
            if self.stood.get(path, file).contents != file.contents and self.is_intact(file):
                assert re.search(f'shows that "{path}".*has been replaced', told), told

        if "none is missing" in told:
            # A file hasn't gone if a twin has been renamed onto it.
            merged = {path for view in views for path in view.keys() & now.keys() & was_held.keys()
                      if view[path].contents == held[path] and view[path] != now[path] and now[path] in view.values()}
            assert len(held) + len(merged) >= len(was_held)
            # A file that was edited and then renamed is still there, as a survey saw it.
            for path in was_held.keys() - held.keys():
                assert any(path in view and view[path].contents in held.values()
                           for view in [self.stood] + views)

    def check_cell(self, pattern, cell, verdicts, told, earlier):
        given = {verdict for path, verdict in verdicts.items() if matches(pattern, path)}
        did_stand = any(matches(pattern, path) for path in self.stood)

        # Rules 9 and 10.
        if cell == ON_TIME: assert given == {ON_TIME}
        if cell == ABSENT: assert not did_stand

        views = [view for name, view in self.surveyed.items() if name in earlier and name not in self.early_surveys]
        def counts(path): return path in views[0] or self.missed_by.intersection(earlier)

        lost = re.findall('shows that "(.*?)".*(?:hasn\'t been found|has been replaced)', told)
        has_changed = CHANGED in given or any(matches(pattern, path) and counts(path) for path in lost)

        # What a survey saw under a matching name counts where it is now. So may a copy that's all
        # that's left of it.
        now = self.held()
        left = [then for at, view in enumerate(views) for path, then in view.items()
                if matches(pattern, path) and counts(path)
                and not any(path in now and path in seen and seen[path].contents == now[path].contents
                            for seen in views[:at + 1])]
        others = {path: file for path, file in now.items() if not matches(pattern, path)}
        withdrawn = {verdicts[path] for path, file in others.items() if file in left}
        copies = {verdicts[path] for path, file in others.items() for then in left
                  if then.contents == file.contents and then not in now.values()}
        if has_changed or CHANGED in withdrawn: assert cell == CHANGED
        elif cell == CHANGED: assert CHANGED in copies
        elif withdrawn: assert cell == UNSETTLED
        elif given == {ON_TIME} and not copies: assert cell == ON_TIME

        # The last part of rule 9.
        if cell == ON_TIME and views:
            kept = {file.contents for path, file in now.items() if matches(pattern, path)}
            assert all(then.contents in kept for path, then in views[0].items() if matches(pattern, path))
        if not given and not did_stand and self.prompt in earlier: assert cell == ABSENT


class Class:
    def __init__(self, name, size):
        self.home = pathlib.Path(name)
        self.top = self.home / "class"
        self.groups = [Group(self.top, self.home / "outside") for _ in range(size)]
        self.deadline = "2999-01-01 00:00Z"

    def work(self, who):
        pause()
        for group in who:
            for _ in range(rng.randrange(5)): group.act()
        pause()

    def pass_deadline(self, who):
        """Returns the present, which is when the work of `who` is due."""
        for group in who: group.pass_deadline()
        return deadline_now()

    def rename_some(self):
        """Renames a quarter of the groups' folders, and returns the names that are left free."""
        freed = []
        for group in rng.sample(self.groups, len(self.groups) // 4):
            name = freed.pop() if freed and rng.randrange(2) else self.top / new_name()
            freed.append(group.top)
            group.move(name)
        return freed

    def all_times(self):
        return [(path, status.st_mtime_ns, status.st_ctime_ns)
                for path in [self.top, *sorted(self.top.rglob("*"))] for status in [path.stat()]]

    def run(self, *options):
        extensions = [f"--extension={group.top.name}={group.extension}"
                      for group in self.groups if group.extension]
        before = self.all_times()
        printed = stood(self.top, self.deadline, *extensions, *options)
        assert self.all_times() == before, "the survey changed a hand-in"
        return printed

    def survey(self, *options):
        """Returns each group's verdicts by path, and keeps the whole report in `report`."""
        self.report = Report(self.run(*options))
        verdicts = {self.top / group: {path: told.verdict for path, told in files.items()}
                    for group, files in self.report.groups.items()}
        for group in self.groups:
            assert verdicts[group.top].keys() == group.held().keys(), f"{group.top}: a file has no verdict"
        return verdicts

    def save(self, name, prompt_for=()):
        self.survey("--save", self.home / name)
        for group in prompt_for: group.prompt = name
        for group in self.groups: group.surveyed[name] = group.held()

    def check(self, *earlier):
        """Checks every verdict, and returns those that were given."""
        options = [f"--earlier={self.home / name}" for name in earlier]
        verdicts = self.survey(*options)
        self.check_gradebook(verdicts, options, earlier)
        for group in self.groups:
            group.check_summary(self.report.summaries[group.top.name], earlier)
            for path, file in group.held().items():
                verdict, evidence = self.report.groups[group.top.name][path]
                try: group.check(path, file, verdict, evidence, earlier)
                except AssertionError as failure:
                    raise AssertionError(f"{group.top}/{path} is {verdict}, with {earlier}") from failure
        return {verdict for found in verdicts.values() for verdict in found.values()}

    def check_gradebook(self, verdicts, options, earlier):
        printed = self.run("--gradebook", *(f"--require={pattern}" for pattern in PATTERNS), *options)
        rows = rows_of(printed)
        groups = sorted(self.groups, key=lambda group: group.top.name)
        assert [row.group for row in rows] == [group.top.name for group in groups]  # Rule 11.
        for group, (_, deadline, standing, cells) in zip(groups, rows):
            summary = self.report.summaries[group.top.name]
            assert f", due {deadline}" in summary
            assert standing == min(cells, key=[ABSENT, CHANGED, UNSETTLED, ON_TIME].index)
            for pattern, cell in zip(PATTERNS, cells, strict=True):
                try: group.check_cell(pattern, cell, verdicts[group.top], summary, earlier)
                except AssertionError as failure:
                    raise AssertionError(f"{group.top}: {pattern} is {cell}, with {earlier}") from failure


def test_one_deadline():
    school = Class("one-deadline", 400)
    idle, busy = school.groups[:20], school.groups[20:]
    for group in idle: group.is_idle = True
    school.save("before")
    school.work(school.groups)
    school.deadline = school.pass_deadline(school.groups)
    school.save("prompt", school.groups)
    school.work(busy)
    school.save("slow")
    school.work(busy)
    for earlier in ([], ["before"], ["slow"], ["slow", "before"], ["prompt"], ["slow", "prompt", "before"]):
        assert school.check(*earlier) == set(VERDICTS), earlier


def test_extensions_and_folders():
    """Some groups have longer (rule 4), and their folders are renamed or arrive late."""
    school = Class("extensions", 150)
    extended, others = school.groups[:50], school.groups[50:]
    for group in extended[:10] + others[:10]: group.is_idle = True
    busy = extended[10:] + others[10:]
    latecomers = [Group(school.home / "away", school.home / "outside") for _ in range(20)]

    school.save("before")
    school.work(school.groups)
    school.deadline = school.pass_deadline(others + latecomers)
    school.save("prompt", others)
    school.work(extended + others[10:])
    school.rename_some()
    extension = school.pass_deadline(extended)
    for group in extended: group.extension = extension
    school.save("extended", extended)

    school.work(busy + latecomers)
    freed = school.rename_some()
    for group in latecomers:
        group.move(freed.pop() if freed else school.top / new_name())
        group.missed_by = {"prompt", "extended"}
    school.groups += latecomers
    school.save("slow")
    school.work(busy + latecomers)
    school.rename_some()
    for earlier in ([], ["before"], ["prompt"], ["extended"], ["slow"], ["slow", "extended", "before", "prompt"]):
        assert school.check(*earlier) == set(VERDICTS), earlier


def test_changes_across_the_class():
    """The teacher locks the class, then touches it, and then copies it."""
    school = Class("across", 100)
    school.deadline = school.pass_deadline(school.groups)
    school.save("prompt", school.groups)
    school.work(school.groups)
    subprocess.run(["chmod", "-R", "go-rwx", school.top], check=True)
    school.save("locked")
    school.work(school.groups)
    school.rename_some()
    assert school.check() == school.check("locked") == {CHANGED, UNSETTLED}
    assert ON_TIME in school.check("prompt", "locked")

    for group in school.groups: group.touch_all()
    assert school.check() == {UNSETTLED}
    assert school.check("locked") == {CHANGED, UNSETTLED}
    assert ON_TIME in school.check("prompt")

    # The copy's folders are known only by name, so this survey comes after the last rename.
    school.work(school.groups)
    school.save("original")
    verdicts = school.survey("--earlier", school.home / "original")
    shutil.copytree(school.top.rename(school.home / "moved"), school.top, copy_function=shutil.copy)
    assert school.survey("--earlier", school.home / "original") == verdicts
    assert {verdict for found in school.survey().values() for verdict in found.values()} == {UNSETTLED}


def test_change_that_spares_extensions():
    """The teacher touches the groups that are due, and the others' folders are renamed later."""
    school = Class("spared", 40)
    extended, others = school.groups[:15], school.groups[15:]
    school.deadline = school.pass_deadline(others)
    school.work(school.groups)
    for group in others: group.touch_all()
    school.save("touched")
    school.work(extended)
    extension = school.pass_deadline(extended)
    for group in extended:
        group.extension, group.is_idle = extension, True
        group.move(school.top / new_name())
    assert school.check("touched") >= {ON_TIME, UNSETTLED}


def test_classmates_after_a_touch():
    """Whatever a few groups or latecomers do after the teacher's touch, the rest stay unsettled."""
    school = Class("classmates", 120)
    busy, bystanders = school.groups[:40], school.groups[40:]
    latecomers = [Group(school.home / "away", school.home / "outside") for _ in range(5)]
    school.deadline = school.pass_deadline(school.groups + latecomers)
    for group in school.groups: group.touch_all()

    def check_bystanders(*options):
        verdicts = school.survey(*options)
        for group in bystanders: assert set(verdicts[group.top].values()) == {UNSETTLED}, group.top

    for _ in range(3):
        school.work(busy)
        check_bystanders()
    for group in latecomers: group.move(school.top / new_name())
    school.groups += latecomers
    check_bystanders("--save", school.home / "slow")
    check_bystanders("--earlier", school.home / "slow")


def test_surveys_of_other_levels():
    """Nothing changes, so a survey of any folder on the way to a file accuses nobody, or is refused."""
    levels = list(itertools.accumulate(["levels", "year", "class", "ash", "src"], os.path.join))
    os.makedirs(levels[-1])
    for level in levels: pathlib.Path(level, new_name()).write_text(new_name())
    deadline = deadline_now()
    for saved in levels:
        stood(saved, deadline, "--save", survey := new_name())
        for folder in levels:
            report = stood(folder, deadline, "--earlier", survey, code=0 if folder == saved else 2)
            assert f"\n  {CHANGED} " not in report, f"a survey of {saved} accuses {folder}"


if __name__ == "__main__": run_tests(globals())
