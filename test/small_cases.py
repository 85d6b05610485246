"""Runs $PROGRAM once on many small cases, each in a folder of its own."""
import collections
import pathlib
import re

import command


def save(folder, number, files):
    for name, text in files.items():
        path = pathlib.Path(folder, f"case{number}", name)
        path.parent.mkdir(parents=True, exist_ok=True)
        path.write_text(text)


def reports_in(folder, *options):
    """Returns each class's status and report, by its case's number, its file and its line."""
    reports = {}
    for each in command.run(folder, options)[1]:
        number, file = re.fullmatch(r"case(\d+)/(.+)", each.file).groups()
        reports[int(number), file, each.line] = (each.status, each.text)
    return reports


def reports_on_last_classes(folder, sources, *options):
    for number, source in enumerate(sources):
        save(folder, number, {"a.py": source})
    last = {number: report for (number, _, _), report in sorted(reports_in(folder, *options).items())}
    return [last[number] for number in range(len(sources))]


def check_none_wrong(wrong):
    """Takes each wrong status, with the text that shows its case."""
    counts, examples = collections.Counter(status for status, _ in wrong), dict(wrong)
    assert not wrong, "".join(f"\n{counts[each]} wrongly {each}, such as\n{examples[each]}" for each in counts)
