#!/usr/bin/env python3
"""Small classes with the kernel's own file times, each with one thing that happens after the deadline."""
import os, pathlib, resource, shutil, signal, subprocess, tempfile, time
from harness import ABSENT, CHANGED, ON_TIME, UNSETTLED, Report, command, deadline_now, pause, rows_of, run_tests, stood

WORK = "report.txt", "main.c"
SOURCES = "report.txt", "src/a.c", "src/b.c"
ALL_ON_TIME = ON_TIME, ON_TIME, ON_TIME
LARGE = 1 << 29  # sparse, and slow enough to read that a survey can be stopped partway


def work_of(*groups): return [f"{group}/{name}" for group in groups for name in WORK]
def sources_of(*groups): return [f"{group}/{name}" for group in groups for name in SOURCES]


class Class:
    """Its files are written, each with contents of its own, and then its deadline passes."""

    def __init__(self, names, outside=(), large=()):
        self.home = pathlib.Path(tempfile.mkdtemp(dir="."))
        self.top = self.home / "class"
        for path in [self.top / name for name in names] + [self.home / name for name in outside]:
            path.parent.mkdir(parents=True, exist_ok=True)
            path.write_bytes(bytes(path))
        for name in large: os.truncate(self.top / name, LARGE)
        self.deadline = deadline_now()

    def touch(self, names):
        for name in names:
            (self.top / name).touch()
            pause()

    def run(self, *options, **how): return stood(self.top, self.deadline, *options, **how)
    def report(self, *options, code=0): return Report(self.run(*options, code=code))

    def gradebook(self, *options, code=0):
        """Returns each group's standing, and its cells for report.txt and src/*.c."""
        printed = self.run("--gradebook", "--require=report.txt", "--require=src/*.c", *options, code=code)
        return {row.group: (row.standing, *row.cells) for row in rows_of(printed)}

    def run_quietly(self, *options, **how): assert self.run(*options, **how) == ""

    def save_meanwhile(self, act):
        """Saves a survey, and holds it up partway through the large file while `act` runs."""
        with subprocess.Popen(command(self.top, self.deadline, "--save", self.home / "survey.json"),
                              stdout=subprocess.PIPE, stderr=subprocess.PIPE, text=True) as run:
            def bytes_read(): return int(pathlib.Path(f"/proc/{run.pid}/io").read_text().split()[1])

            while bytes_read() < 1 << 22:
                assert run.poll() is None, run.stderr.read()
                time.sleep(0.001)
            run.send_signal(signal.SIGSTOP)
            try:
                act()
                assert bytes_read() < LARGE, "the survey had already read the large file"
            finally:
                run.send_signal(signal.SIGCONT)
            output, errors = run.communicate()
        return run.returncode, Report(output), errors


def test_one_group_backdates_after_a_touch():
    school = Class(names := work_of("ash", "elm", "oak", "yew"))
    school.touch(names)
    os.utime(school.top / "yew/main.c", (10**9, 10**9))
    school.report().expect(work_of("ash", "elm", "oak"), UNSETTLED, "a touch of the whole class")


def test_a_latecomer_arrives_after_a_touch():
    school = Class(names := work_of("ash", "elm", "oak") + ["fir.zip"], outside=work_of("yew"))
    school.touch(names)
    (school.home / "yew").rename(school.top / "yew")
    school.report().expect(names, UNSETTLED, "a touch of the whole class")


def test_two_groups_save_together():
    school = Class(work_of("ash", "elm", "oak"))
    for name in work_of("ash", "elm"): (school.top / name).write_text("late")
    report = school.report()
    report.expect(work_of("ash", "elm"), CHANGED)
    report.expect(work_of("oak"), ON_TIME)


def after_renames(*renames):
    """ash renames files after a survey, and then the teacher locks the class."""
    school = Class(work_of("ash", "elm", "oak") + ["ash/draft.txt"])
    school.report("--save", survey := school.home / "survey.json")
    pause()
    for old, new in renames: (school.top / "ash" / old).replace(school.top / "ash" / new)
    subprocess.run(["chmod", "-R", "a-w", school.top], check=True)
    pause()
    report = school.report("--earlier", survey)
    subprocess.run(["chmod", "-R", "u+w", school.top], check=True)
    report.expect(["ash/main.c"], ON_TIME)
    return report


def test_a_draft_is_renamed_onto_the_report():
    report = after_renames(("draft.txt", "report.txt"))
    report.expect(["ash/report.txt"], UNSETTLED,
                  "other contents under this name", '"draft.txt"', "it replaced was on time")
    summary = report.summaries["ash"]
    assert '"report.txt" was there on time, but it has been replaced' in summary, summary
    assert "draft.txt" not in summary and "none is missing" not in summary, summary


def test_two_files_swap_names():
    report = after_renames(("draft.txt", "spare"), ("report.txt", "draft.txt"), ("spare", "report.txt"))
    report.expect(["ash/report.txt"], UNSETTLED, '"draft.txt"')
    report.expect(["ash/draft.txt"], UNSETTLED, '"report.txt"')
    assert "hasn't been found" not in report.text and "none is missing" in report.text, report.text


def test_a_folder_is_swapped_in_during_a_survey():
    school = Class(["ash/big", "ash/src/main.c"], outside=["prepared/main.c"], large=["ash/big"])

    def swap():
        (school.top / "ash/src").rename(school.home / "old")
        (school.home / "prepared").rename(school.top / "ash/src")

    code, report, errors = school.save_meanwhile(swap)
    assert code == 0, errors
    report.expect(["ash/src/main.c"], UNSETTLED, "may have been elsewhere")
    report.expect(["ash/big"], ON_TIME)


def test_a_file_is_overwritten_while_it_is_read():
    school = Class(["ash/big"], large=["ash/big"])

    def overwrite_the_start():
        with open(school.top / "ash/big", "r+b") as file: file.write(b"!")

    code, _, errors = school.save_meanwhile(overwrite_the_start)
    assert code == 1 and '"ash/big" couldn\'t be read whole' in errors, (code, errors)
    report = school.report("--earlier", school.home / "survey.json")
    report.expect(["ash/big"], CHANGED, "It was written or touched")
    assert "changed after that" not in report.text, report.text


def surveyed_class(groups, extra=()):
    school = Class([f"{group}/{name}" for group in groups for name in ("report.txt", "src/a.c")] + list(extra))
    school.report("--save", survey := school.home / "survey.json")
    pause()
    return school, survey


def test_only_required_work_counts():
    school, survey = surveyed_class(["ash", "elm", "yew"], ["oak/src/a.c"])
    for name in "ash/.DS_Store", "ash/src/a.o", "elm/src/a.c": (school.top / name).write_text(name)
    (school.top / "yew/report.txt").unlink()
    pause()
    either_way = {"elm": (CHANGED, ON_TIME, CHANGED), "oak": (ABSENT, ABSENT, ON_TIME)}
    assert school.gradebook("--earlier", survey) == either_way | {
        "ash": (ON_TIME, ON_TIME, ON_TIME), "yew": (CHANGED, CHANGED, ON_TIME)}
    assert school.gradebook() == either_way | {
        "ash": (UNSETTLED, ON_TIME, UNSETTLED), "yew": (UNSETTLED, UNSETTLED, ON_TIME)}


def test_required_work_is_renamed():
    school, survey = surveyed_class(["ash"])
    (school.top / "ash/report.txt").rename(school.top / "ash/final.txt")
    pause()
    assert school.gradebook("--earlier", survey) == school.gradebook() == {"ash": (UNSETTLED, UNSETTLED, ON_TIME)}


def test_one_of_two_sources_is_removed():
    school, survey = surveyed_class(["ash"], ["ash/src/b.c"])
    (school.top / "ash/src/b.c").unlink()
    pause()
    assert school.gradebook("--earlier", survey) == {"ash": (CHANGED, ON_TIME, CHANGED)}
    assert school.gradebook() == {"ash": (ON_TIME, ON_TIME, ON_TIME)}


def test_the_roster_and_the_folders_differ():
    school = Class(work_of("ash", "yew"))
    (roster := school.home / "roster.txt").write_text("ash\nfir\n")
    report = school.report("--roster", roster)
    assert "fir has no folder" in report.text and "yew isn't on the roster" in report.text, report.text
    report.expect(work_of("ash", "yew"), ON_TIME)


def test_a_listed_name_is_not_utf8():
    school = Class([os.fsdecode(b"Ren\xe9/report.txt")])
    (roster := school.home / "roster.txt").write_bytes(b"Ren\xe9\n")
    assert school.gradebook("--roster", roster) == {r"Ren\xe9": (ABSENT, ON_TIME, ABSENT)}


def test_the_output_is_aimed_at_the_evidence():
    school, survey = surveyed_class(["ash"])
    os.link(school.top / "ash/report.txt", school.home / "hard")
    (school.home / "dangling").symlink_to("class/ash/new.txt")

    def evidence(): return {path: path.stat().st_ctime_ns for path in [survey, school.top, *school.top.rglob("*")]}

    before = evidence()
    pause()
    for name in "class/grades.csv", "class/ash/src/a.c", "hard", "dangling", "survey.json":
        school.run_quietly("-o", school.home / name, code=2)
    assert evidence() == before


def test_the_roster_comes_from_standard_input():
    school = Class(work_of("ash"), outside=["old.txt"])
    (roster := school.home / "roster.txt").write_text("ash\n")
    for name, code in ("roster.txt", 2), ("old.txt", 0):
        with open(roster) as stdin:
            school.run_quietly("--roster", "/dev/stdin", "-o", school.home / name, code=code, stdin=stdin)
    school.run_quietly("--roster", "/dev/stdin", "-o", school.home / "old.txt", input="ash\n")
    assert roster.read_text() == "ash\n"


def test_the_output_is_a_link_or_a_pipe():
    school = Class(work_of("ash"), outside=["marks/old.txt"])
    for name in "old.txt", "new.txt":
        (link := school.home / name).symlink_to(f"marks/{name}")
        school.run_quietly("-o", link)
        assert link.is_symlink()
        Report((school.home / "marks" / name).read_text()).expect(work_of("ash"), ON_TIME)
    school.report("-o", "/dev/stdout").expect(work_of("ash"), ON_TIME)


def test_the_output_cannot_be_written():
    school = Class(work_of("ash"), outside=["marks/old.txt"])
    school.run_quietly("--save", survey := school.home / "survey.json", "-o", school.home / "none/new.txt", code=3)
    school.report("--earlier", survey).expect(work_of("ash"), ON_TIME)

    def allow_only_a_part():
        signal.signal(signal.SIGXFSZ, signal.SIG_IGN)
        resource.setrlimit(resource.RLIMIT_FSIZE, (100, 100))

    had = (old := school.home / "marks/old.txt").read_bytes()
    for path in old, old.with_name("new.txt"):
        school.run_quietly("-o", path, code=3, preexec_fn=allow_only_a_part)
    assert list(old.parent.iterdir()) == [old] and old.read_bytes() == had


def test_one_hand_in_is_very_deep():
    school, name = Class(sources_of("ash", "elm")), "d" * 255
    level = os.open(school.top / "ash", os.O_RDONLY)
    for _ in range(3000):
        os.mkdir(name, dir_fd=level)
        above, level = level, os.open(name, os.O_RDONLY, dir_fd=level)
        os.close(above)
    os.close(level)
    school.deadline = deadline_now()
    try:
        report = school.report("--save", survey := school.home / "survey.json", code=1)
        fifth = "/".join(["ash"] + [name] * 5)
        assert report.files.keys() == {fifth, *sources_of("ash", "elm")}
        report.expect([fifth], UNSETTLED, "over 1,024 bytes")
        assert survey.stat().st_size < 20_000
        subprocess.run(["chmod", "-R", "a-w", school.top], check=True)
        assert school.gradebook("--earlier", survey, code=1) == {"ash": ALL_ON_TIME, "elm": ALL_ON_TIME}
    finally:
        subprocess.run(["chmod", "-R", "u+w", school.top], check=True)
        subprocess.run(["rm", "-rf", school.top], check=True)


def test_names_keep_their_contents():
    school = Class(sources_of("ash", "elm", "oak", "yew") + ["yew/final.txt"])
    top = school.top
    shutil.copy(top / "ash/report.txt", top / "ash/final.txt")
    shutil.copytree(top / "elm/src", top / "elm/backup")
    shutil.copy(top / "oak/src/a.c", top / "oak/src/b.c")
    school.deadline = deadline_now()
    school.report("--save", survey := school.home / "survey.json")
    pause()
    for group in "ash", "yew": (top / group / "final.txt").replace(top / group / "report.txt")
    shutil.rmtree(top / "elm/src")
    (top / "elm/backup").rename(top / "elm/src")
    (top / "oak/src/b.c").unlink()
    os.link(top / "oak/src/a.c", top / "oak/src/b.c")
    pause()
    assert school.gradebook("--earlier", survey) == {
        "ash": ALL_ON_TIME, "elm": ALL_ON_TIME, "oak": ALL_ON_TIME, "yew": (CHANGED, CHANGED, ON_TIME)}
    report = school.report("--earlier", survey)
    assert [group for group, told in report.summaries.items() if "has been replaced" in told] == ["yew"], report.text
    assert "hasn't been found" not in report.text, report.text


def test_scratch_files_come_between_two_surveys():
    school = Class(sources_of("ash", "elm", "yew") + ["oak/src/a.c", "oak/src/b.c"])
    top = school.top
    school.report("--save", first := school.home / "first.json")
    for name in "oak/report.txt", "ash/src/try.c", "elm/src/try.c", "yew/src/try.c": (top / name).write_text(name)
    pause()
    school.report("--save", second := school.home / "second.json")
    for name in "ash/src/try.c", "oak/report.txt": (top / name).unlink()
    (top / "elm/src/try.c").rename(top / "elm/try.bak")
    pause()
    assert school.gradebook("--earlier", second, "--earlier", first) == {
        "ash": ALL_ON_TIME, "elm": ALL_ON_TIME, "oak": (ABSENT, ABSENT, ON_TIME), "yew": (CHANGED, ON_TIME, CHANGED)}


def test_a_source_is_renamed_after_a_survey():
    new_names = {"ash": ".b", "elm": "src/b.c.off", "oak": "src/c.c", "yew": "b.bak"}
    school = Class(sources_of(*new_names))
    top = school.top
    (top / "ash/src/b.c").write_text("late")
    pause()
    school.report("--save", survey := school.home / "survey.json")
    for group, name in new_names.items(): (top / group / "src/b.c").rename(top / group / name)
    shutil.copy(top / "yew/b.bak", top / "yew/src/b.c")
    pause()
    assert school.gradebook("--earlier", survey) == {
        "ash": (CHANGED, ON_TIME, CHANGED), "elm": (UNSETTLED, ON_TIME, UNSETTLED), "oak": ALL_ON_TIME, "yew": ALL_ON_TIME}
    assert "shows that" not in school.report("--earlier", survey).text


if __name__ == "__main__": run_tests(globals())
