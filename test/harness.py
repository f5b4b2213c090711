"""What the scripts share: taking a deadline, running the built program and reading what it prints."""
import collections, csv, datetime, os, subprocess, time

ON_TIME, CHANGED, UNSETTLED = VERDICTS = "on time", "changed later", "unsettled"
ABSENT = "absent"
Told = collections.namedtuple("Told", "verdict evidence")
Row = collections.namedtuple("Row", "group deadline standing cells")


def pause(): time.sleep(0.05)  # for the disk's clock to tick


def deadline_now():
    """Returns a deadline that's after all that has been done, and before all that follows."""
    pause()
    moment = datetime.datetime.now(datetime.timezone.utc).isoformat()
    pause()
    return moment


def command(folder, deadline, *options): return [os.environ["PROGRAM"], folder, "-d", deadline, *options]


def stood(folder, deadline, *options, code=0, **how):
    """Returns what the program prints, and checks its exit code. `how` is for subprocess.run."""
    run = subprocess.run(command(folder, deadline, *options), capture_output=True, text=True, **how)
    assert run.returncode == code, (folder, options, run.returncode, run.stderr)
    return run.stdout


def run_tests(script):
    """Runs each function whose name begins with test_, in the order that the script defines them."""
    tests = [function for name, function in script.items() if name.startswith("test_")]
    assert tests, "the script has no tests"
    for test in tests: test()


def rows_of(gradebook):
    _, *rows = csv.reader(gradebook.splitlines())
    return [Row(group, deadline, standing, cells) for group, deadline, standing, *cells in rows]


class Report:
    """`summaries` has each group's heading and summary, and `groups` what's told of each of its files.
    The files in no group's folder are under the name ""."""

    def __init__(self, text):
        self.text, self.summaries, self.groups = text, {}, {}
        for block in text.split("\n\n")[1:]:
            if not block.startswith(" "):
                group = block.split(",")[0].removeprefix("Group ") if block.startswith("Group ") else ""
                assert group not in self.groups, f"{group} is reported twice"
                self.summaries[group], self.groups[group] = block, {}
                continue
            lines = block.splitlines()
            evidence = " ".join(line.strip() for line in lines if line.startswith("      "))
            for line in lines:
                verdict, path = line[:17].strip(), line[17:]
                if verdict not in VERDICTS: continue
                assert path not in self.groups[group], f"two verdicts: {line}"
                self.groups[group][path] = Told(verdict, evidence)
        self.files = {os.path.join(group, path): told
                      for group, files in self.groups.items() for path, told in files.items()}

    def expect(self, names, verdict, *phrases):
        for name in names:
            told = self.files[name]
            assert told.verdict == verdict and all(phrase in told.evidence for phrase in phrases), \
                f"{name} in:\n{self.text}"
