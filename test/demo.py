#!/usr/bin/env python3
# Dates the demo's beam with the built program over real sockets, and checks each figure in the
# report against a plain model that's written from README.md's description of the method.
import json
import math
import re
import statistics

from harness import dead_url, demo, live_url, ringdate, serve_demo


def indexes_by_year(widths, last_year):
    logs = {last_year - age: math.log(width) for age, width in enumerate(reversed(widths)) if width}
    indexes = {}
    for year, log in logs.items():
        near = [other for other in logs if abs(other - year) <= 5]
        slope, intercept = statistics.linear_regression(near, [logs[other] for other in near])
        indexes[year] = log - (slope * year + intercept)
    limit = 3 * statistics.median(abs(index) for index in indexes.values())
    return {year: math.copysign(min(abs(index), limit), index) for year, index in indexes.items()}


lines = (demo / "beam.txt").read_text().splitlines()[1:]
beam = indexes_by_year([None if line == "?" else float(line) for line in lines], 0)


# Returns the t-value in hundredths and the number of shared rings, for each outermost year.
def fits(name):
    series = json.loads((demo / "archive" / "references" / f"{name}.json").read_text())
    reference = indexes_by_year(series["widths"], series["last_year"])
    found = {}
    for year in range(1200, 1800):
        pairs = [(index, reference[year + at]) for at, index in beam.items() if year + at in reference]
        if len(pairs) >= 50:
            r = statistics.correlation(*zip(*pairs))
            found[year] = (math.floor(100 * r * math.sqrt((len(pairs) - 2) / (1 - r * r))), len(pairs))
    return found


witnesses = [["abbey-nave", "abbey-roofs"], ["tithe-barn"], ["water-mill"], ["guildhall"]]
model = {name: fits(name) for names in witnesses for name in names}


def score(year):
    voices = [max(0, *(model[name].get(year, (0, 0))[0] for name in names)) for names in witnesses]
    return sum(sorted(voices)[-3:]) // 3


serve_demo()
run = ringdate()
assert (run.returncode, run.stderr) == (0, ""), run
assert run.stdout.startswith("Proposed date: the outermost ring grew in AD 1487.\n"), run.stdout
assert "Searched: 100 km, and found 5 references making 4 witnesses\n" in run.stdout, run.stdout

best_five = sorted(range(1200, 1800), key=lambda year: -score(year))[:5]
for year, section in zip(best_five, run.stdout.split("\n\n")[2:], strict=True):
    assert f": AD {year}, score {score(year) / 100:.2f}, " in section, (year, score(year), section)
    rows = re.findall(r"(\d+)\.(\d\d) +(\d+) +\d+  (\S+)", section)
    reported = {name: (int(whole + hundredths), int(rings)) for whole, hundredths, rings, name in rows}
    expected = {name: found[year] for name, found in model.items() if found.get(year, (0, 0))[0] >= 350}
    assert reported == expected, (year, reported, expected)

# The two references from the abbey share trees, so within 50 km there are only two witnesses.
near = ringdate("--max-radius", "50")
assert near.returncode == 1 and near.stdout.startswith("No date: too few"), near

mirrored = ringdate("--mirror", live_url, archive=dead_url)
assert (mirrored.returncode, mirrored.stderr) == (0, ""), mirrored
assert mirrored.stdout.replace("Mirror:   supplied the list and 5 references\n", "") == run.stdout, mirrored

failed = ringdate(archive=dead_url)
assert (failed.returncode, failed.stdout) == (3, ""), failed
