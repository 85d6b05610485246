"""Runs $PROGRAM on a folder, and takes its output apart."""
import collections
import os
import re
import subprocess

Report = collections.namedtuple("Report", "name file line status text")


def run(folder, options):
    """Returns the exit code, a Report for each class and the summary."""
    result = subprocess.run([os.environ["PROGRAM"], ".", *options], cwd=folder, capture_output=True, text=True)
    assert not result.stderr, result.stderr
    *sections, summary = result.stdout.split("\n\n")
    reports = []
    for text in sections:
        name, file, line, status = re.match(r"(\w+) \((\S+):(\d+)\): (.*)", text).groups()
        reports.append(Report(name, file, int(line), status, text))
    return result.returncode, reports, summary
