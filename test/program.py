"""What the scripts share: writing the input files, and running and timing the built program."""
import csv
import json
import os
import resource
import subprocess
from typing import NamedTuple

CHANGE_HEADINGS = ["change", "dealer", "car", "order", "version", "option", "count"]


class Run(NamedTuple):
    output: bytes
    seconds: float  # of processor time, since the scripts run side by side

    def cars(self):
        """The rows that --csv printed, each a dict by heading."""
        return list(csv.DictReader(self.output.decode().splitlines()))


def write_month(month):
    """Writes the month that every later run reads."""
    with open("month.json", "w", encoding="utf-8") as file:
        file.write(json.dumps(month))


def run(*flags, declines=None, changes=None):
    """Runs the program, which has to succeed. A decline or change is a dict of its filled cells."""
    command = [os.environ["PROGRAM"], "month.json", *flags]
    if declines is not None:
        write_rows("declines.csv", ["car", "dealer"], declines)
        command += ["--declines", "declines.csv"]
    if changes is not None:
        write_rows("changes.csv", CHANGE_HEADINGS, changes)
        command += ["--changes", "changes.csv"]

    start = cpu_seconds()
    output = subprocess.check_output(command)
    return Run(output, cpu_seconds() - start)


def write_rows(name, headings, rows):
    with open(name, "w", encoding="utf-8", newline="") as file:
        writer = csv.DictWriter(file, headings)
        writer.writeheader()
        writer.writerows(rows)


def cpu_seconds():
    usage = resource.getrusage(resource.RUSAGE_CHILDREN)
    return usage.ru_utime + usage.ru_stime
