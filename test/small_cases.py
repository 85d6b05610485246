"""Runs $PROGRAM once on many small cases, each in a folder of its own."""
import collections
import os
import pathlib
import re
import subprocess


def save(folder, number, files):
    for name, text in files.items():
        path = pathlib.Path(folder, f"case{number}", name)
        path.parent.mkdir(parents=True, exist_ok=True)
        path.write_text(text)


def reports_in(folder, *options):
    """Returns each class's status and report, by its case's number, its file and its line."""
    result = subprocess.run([os.environ["PROGRAM"], ".", *options], cwd=folder, capture_output=True, text=True)
    assert not result.stderr, result.stderr
    reports = {}
    for report in result.stdout.split("\n\n")[:-1]:
        number, file, line, status = re.match(r"\w+ \(case(\d+)/(\S+):(\d+)\): (.*)", report).groups()
        reports[int(number), file, int(line)] = (status, report)
    return reports


def reports_on_last_classes(folder, sources, *options):
    for number, source in enumerate(sources):
        save(folder, number, {"a.py": source})
    last = {number: report for (number, _, _), report in sorted(reports_in(folder, *options).items())}
    return [last[number] for number in range(len(sources))]


def check_none_wrong(wrong):
    """Takes each wrong status, with the text that shows its case."""
    counts, examples = collections.Counter(status for status, _ in wrong), dict(wrong)
    assert not wrong, "".join(f"\n{counts[each]} wrongly {each}, such as\n{examples[each]}" for each in counts)
