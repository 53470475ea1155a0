#!/usr/bin/env python3
# Runs the built program on the demo, with its beam, archive or options altered in ways that could
# give a false date or lose a true one. Each function that has no parameters is a check, and is run.
import re

import harness
from harness import load_demo


def run_on(beam, entries, series, *options):
    harness.serve_references(entries.values(), series.values())
    return harness.ringdate(*options, rings=beam)


def ringdate(*arguments):
    run = run_on(*arguments)
    assert run.stderr == "", run
    return run.returncode, run.stdout


def one_narrow_ring_does_not_date_an_unrelated_beam():
    beam, entries, series = load_demo()
    beam.reverse()
    beam[39] = str(float(beam[39]) / 20)
    for each in series.values():
        each["widths"][1450 - each["first_year"]] /= 20

    exit_code, report = ringdate(beam, entries, series)
    assert exit_code == 1, report
    assert report.startswith("No date: too few independent witnesses agree on the best year.\n"), report
    assert "\nBest year: AD 1496, score 3.04, 0 witnesses\n" in report, report


def copies_of_one_series_are_one_witness():
    beam, entries, series = load_demo()
    trees = {"tithe-barn": series["tithe-barn"]["trees"], "copy-a": ["a"], "copy-b": ["b"]}
    entries = {name: {**entries["tithe-barn"], "id": name} for name in trees}
    series = {name: {**series["tithe-barn"], "id": name, "trees": trees[name]} for name in trees}

    exit_code, report = ringdate(beam, entries, series)
    assert exit_code == 1, report
    assert "\nSearched: 400 km, and found 3 references making 1 witness\n" in report, report


def a_master_chronology_does_not_swallow_its_sites():
    beam, entries, series = load_demo()
    entries["north-tower"].update(latitude=52.19, longitude=-1.71)
    series["north-tower"]["trees"] = ["tower-1", "abbey-1", "barn-1", "guild-1", "mill-1"]

    exit_code, report = ringdate(beam, entries, series)
    assert exit_code == 0, report
    assert report.startswith("Proposed date: the outermost ring grew in AD 1487.\n"), report
    assert "\nSearched: 100 km, and found 6 references making 4 witnesses\n" in report, report
    assert "\nNot used: north-tower (trees shared with several witnesses)\n" in report, report
    assert "\nBest year: AD 1487, score 7.33, 4 witnesses\n" in report, report
    assert "\n        1   6.28     86    13  abbey-nave\n" in report, report
    assert report.count("north-tower") == 1, report


def an_exclusion_that_left_nothing_out_is_marked():
    exit_code, report = ringdate(*load_demo(), "--exclude", "Guildhall", "--exclude", "north-tower")
    assert exit_code == 0, report
    headline, basis, best, rival = report.split("\n\n")[:4]
    assert headline == "Proposed date: the outermost ring grew in AD 1487.", report
    assert basis.endswith("\nExcluded: Guildhall (not found), north-tower (not found)"), report
    assert best.startswith("Best year: AD 1487, score 7.33, "), report
    assert [row.split()[1] for row in best.splitlines()[2:]] == ["6.28", "9.00", "7.04", "5.77", "5.95"], report
    assert rival.startswith("Strongest rival: AD 1494, score 3.71, "), report


def recounts_in(report):
    return [section for section in report.split("\n\n") if section.startswith("Recount:")]


def a_well_counted_beam_shows_no_recount():
    beam, entries, series = load_demo()
    exit_code, report = ringdate(beam, entries, series)
    assert (exit_code, recounts_in(report)) == (0, []), report
    assert " rival\nRecounts: a gain of 0.30 withholds the date\n\nBest year: AD 1487, score 7.33, " in report, report

    beam[75] = "?"
    exit_code, report = ringdate(beam, entries, series)
    assert (exit_code, recounts_in(report)) == (0, []), report
    assert "\nBest year: AD 1487, score 7.43, " in report, report


def an_overlooked_ring_withholds_the_date():
    beam, entries, series = load_demo()
    del beam[75]
    exit_code, report = ringdate(beam, entries, series)
    assert exit_code == 1, report
    assert report.startswith("""\
No date: the sample may be miscounted.

Sample:   87 rings, 85 of them usable
Searched: 400 km, and found 6 references making 5 witnesses
Needed:   3 witnesses with t >= 3.50, and a lead of 2.00 over the rival
Recounts: a gain of 0.30 withholds the date

Recount: AD 1487, score 7.44, 4 witnesses, with 1 ring added after ring 75
  witness      t  rings    km  reference
        1   6.25     85    13  abbey-nave
        1   9.17     85    13  abbey-roofs
        2   7.12     83    32  tithe-barn
        3   5.86     75    70  water-mill
        4   6.05     73    74  guildhall

Best year: AD 1486, score 5.96, 4 witnesses
"""), report

    assert ringdate(beam, entries, series, "--min-gain", "1.48") == (1, report.replace("of 0.30", "of 1.48"))

    exit_code, report = ringdate(beam, entries, series, "--min-gain", "1.49")
    assert (exit_code, recounts_in(report)) == (0, []), report
    assert report.startswith("Proposed date: the outermost ring grew in AD 1486.\n"), report
    assert "\nSearched: 100 km, " in report, report

    exit_code, report = ringdate(beam, entries, series, "--min-overlap", "74")
    assert exit_code == 1 and report.startswith("No date: the sample may be miscounted.\n"), report
    [recount] = recounts_in(report)
    assert recount.startswith("Recount: AD 1487, score 7.40, 3 witnesses, with 1 ring added after ring 74\n"), report
    assert "guildhall" not in recount, report


def a_ring_that_is_counted_twice_withholds_the_date():
    beam, entries, series = load_demo()
    beam.insert(70, beam[69])
    exit_code, report = ringdate(beam, entries, series)
    assert exit_code == 1 and report.startswith("No date: the sample may be miscounted.\n"), report
    recount, best = report.split("\n\n")[2:4]
    assert recount.startswith("Recount: AD 1487, score 7.42, 4 witnesses, with 1 ring taken out after ring 67\n"), report
    assert best.startswith("Best year: AD 1488, score 5.64, 4 witnesses\n"), report


def a_slip_near_the_middle_is_pointed_out():
    beam, entries, series = load_demo()
    del beam[44:46]
    exit_code, report = ringdate(beam, entries, series)
    assert exit_code == 1, report
    assert report.startswith("No date: too few independent witnesses agree on the best year.\n"), report
    recount, best = report.split("\n\n")[2:4]
    assert recount.startswith("Recount: AD 1487, score 7.39, 4 witnesses, with 2 rings added after ring 44\n"), report
    assert best.startswith("Best year: AD 1487, score 3.76, 2 witnesses\n"), report


def a_recount_that_keeps_the_date_is_shown_beside_it():
    beam, entries, series = load_demo()
    del beam[25]
    exit_code, report = ringdate(beam, entries, series)
    assert exit_code == 0, report
    assert report.startswith("""\
Proposed date: the outermost ring grew in AD 1487.

Sample:   87 rings, 85 of them usable
Searched: 100 km, and found 5 references making 4 witnesses
Needed:   3 witnesses with t >= 3.50, and a lead of 2.00 over the rival
Recounts: a gain of 0.30 withholds the date

Recount: AD 1487, score 7.25, 4 witnesses, with 1 ring added after ring 27
  witness      t  rings    km  reference
        1   6.48     85    13  abbey-nave
        1   8.80     85    13  abbey-roofs
        2   6.96     83    32  tithe-barn
        3   5.99     75    70  water-mill
        4   5.90     73    74  guildhall

Best year: AD 1487, score 5.17, 4 witnesses
"""), report


def years_in(report):
    return [int(year) for year in re.findall(r"^(?:Best year|Strongest rival|Also): AD (\d+)", report, re.MULTILINE)]


def a_window_lists_only_its_own_years():
    assert ringdate(*load_demo(), "--earliest", "1450", "--latest", "1490") == (0, """\
Proposed date: the outermost ring grew in AD 1487.

Sample:   88 rings, 86 of them usable
Searched: 100 km, and found 5 references making 4 witnesses
Needed:   3 witnesses with t >= 3.50, and a lead of 2.00 over the rival
Recounts: a gain of 0.30 withholds the date
Window:   AD 1450 to AD 1490

Best year: AD 1487, score 7.33, 4 witnesses
  witness      t  rings    km  reference
        1   6.28     86    13  abbey-nave
        1   9.00     86    13  abbey-roofs
        2   7.04     84    32  tithe-barn
        3   5.77     76    70  water-mill
        4   5.95     74    74  guildhall

Strongest rival: AD 1476, score 1.47, 0 witnesses

Also: AD 1470, score 1.35, 0 witnesses

Also: AD 1469, score 1.29, 0 witnesses

Also: AD 1486, score 1.25, 0 witnesses
""")


def a_window_includes_its_ends():
    for options, window, others in [
        (["--earliest", "1487"], "AD 1487 or later", [1494, 1505, 1528, 1525]),
        (["--latest", "1487"], "AD 1487 or earlier", [1446, 1445, 1435, 1476]),
        (["--earliest", "1487", "--latest", "1487"], "AD 1487 to AD 1487", []),
    ]:
        exit_code, report = ringdate(*load_demo(), *options)
        assert exit_code == 0 and report.startswith("Proposed date: the outermost ring grew in AD 1487.\n"), report
        assert "\nSearched: 100 km, " in report and f"\nWindow:   {window}\n" in report, report
        assert years_in(report) == [1487, *others], report
        assert report.endswith("  guildhall\n\nStrongest rival: none in the window\n") == (not others), report


def a_window_with_no_scored_year_lists_none():
    assert ringdate(*load_demo(), "--earliest", "300BC", "--latest", "50BC") == (1, """\
No date: no year in the window has a long enough overlap.

Sample:   88 rings, 86 of them usable
Searched: 400 km, and found 6 references making 5 witnesses
Needed:   3 witnesses with t >= 3.50, and a lead of 2.00 over the rival
Recounts: a gain of 0.30 withholds the date
Window:   300 BC to 50 BC
""")


def an_overlooked_ring_withholds_the_date_in_a_window():
    beam, entries, series = load_demo()
    del beam[75]
    for latest, years in [("1490", [1486, 1475, 1487, 1485, 1451]), ("1486", [1486, 1475, 1485, 1451])]:
        exit_code, report = ringdate(beam, entries, series, "--earliest", "1450", "--latest", latest)
        assert exit_code == 1 and report.startswith("No date: the sample may be miscounted.\n"), report
        [recount] = recounts_in(report)
        assert recount.startswith("Recount: AD 1487, score 7.44, 4 witnesses, with 1 ring added after ring 75\n"), report
        assert years_in(report)[:len(years)] == years, report


# Within this window, a chance match has three witnesses and a clear lead.
def a_window_that_misses_the_true_year_gives_no_date():
    exit_code, report = ringdate(*load_demo(), "--earliest", "1490", "--latest", "1500")
    assert exit_code == 1, report
    headline, _, outside, best = [section.splitlines()[0] for section in report.split("\n\n")[:4]]
    assert headline == "No date: the best year doesn't clearly beat AD 1487, which is outside the window.", report
    assert outside == "Outside the window: AD 1487, score 7.33, 4 witnesses", report
    assert best == "Best year: AD 1494, score 3.71, 3 witnesses", report


def add_old_beam(entries, series, tree, widths):
    entries["old-beam"] = {"id": "old-beam", "latitude": 52.19, "longitude": -1.71}
    years = {"first_year": 1400, "last_year": 1399 + len(widths)}
    series["old-beam"] = {"id": "old-beam", "trees": [tree], **years, "widths": widths}


def an_earlier_dating_of_the_beam_does_not_vouch_for_it():
    beam, entries, series = load_demo()
    del beam[75]
    _, usual = ringdate(beam, entries, series)
    add_old_beam(entries, series, "beam-7", [None if ring == "?" else float(ring) for ring in beam])
    assert ringdate(beam, entries, series) == (1, """\
No date: the sample may be miscounted.

Sample:   87 rings, 85 of them usable
Searched: 400 km, and found 7 references making 5 witnesses
Needed:   3 witnesses with t >= 3.50, and a lead of 2.00 over the rival
Recounts: a gain of 0.30 withholds the date
Not used: old-beam (the sample's own tree)

""" + usual[usual.index("Recount: AD 1487, score 7.44, 4 witnesses, with 1 ring added after ring 75\n"):])


# abbey-nave shares other trees with abbey-roofs, but not the beam's.
def a_reference_with_the_beams_tree_does_not_vouch_for_it():
    beam, entries, series = load_demo()
    add_old_beam(entries, series, "abbey-4", [None if ring == "?" else 100 * float(ring) for ring in beam])
    assert ringdate(beam, entries, series) == (0, """\
Proposed date: the outermost ring grew in AD 1487.

Sample:   88 rings, 86 of them usable
Searched: 100 km, and found 6 references making 4 witnesses
Needed:   3 witnesses with t >= 3.50, and a lead of 2.00 over the rival
Recounts: a gain of 0.30 withholds the date
Not used: old-beam, abbey-roofs (the sample's own tree)

Best year: AD 1487, score 6.42, 4 witnesses
  witness      t  rings    km  reference
        1   6.28     86    13  abbey-nave
        2   7.04     84    32  tithe-barn
        3   5.77     76    70  water-mill
        4   5.95     74    74  guildhall

Strongest rival: AD 1494, score 3.47, 2 witnesses
  witness      t  rings    km  reference
        3   3.57     83    70  water-mill
        4   3.90     67    74  guildhall

Also: AD 1528, score 1.96, 0 witnesses

Also: AD 1445, score 1.79, 0 witnesses

Also: AD 1525, score 1.54, 0 witnesses
""")


def each_unused_reference_is_named_with_its_own_reason():
    beam, entries, series = load_demo()
    add_old_beam(entries, series, "abbey-4", [None if ring == "?" else float(ring) for ring in beam])
    entries["north-tower"].update(latitude=52.19, longitude=-1.71)
    series["north-tower"]["trees"] = ["tower-1", "barn-1", "guild-1", "mill-1"]

    exit_code, report = ringdate(beam, entries, series)
    assert exit_code == 0, report
    assert report.startswith("""\
Proposed date: the outermost ring grew in AD 1487.

Sample:   88 rings, 86 of them usable
Searched: 100 km, and found 7 references making 4 witnesses
Needed:   3 witnesses with t >= 3.50, and a lead of 2.00 over the rival
Recounts: a gain of 0.30 withholds the date
Not used: old-beam, abbey-roofs (the sample's own tree)
Not used: north-tower (trees shared with several witnesses)

Best year: AD 1487, score 6.42, 4 witnesses
"""), report

    exit_code, report = ringdate(beam, entries, series, "--max-radius", "50")
    assert exit_code == 1 and " 5 references making 2 witnesses\n" in report, report
    unused = [line for line in report.splitlines() if line.startswith("Not used:")]
    assert unused == ["Not used: old-beam, abbey-roofs (the sample's own tree)"], report


def the_same_trees_do_not_vouch_twice_under_other_spellings():
    beam, entries, series = load_demo()
    exit_code, report = plain = ringdate(beam, entries, series, "--max-radius", "50")
    assert exit_code == 1 and "3 references making 2 witnesses\n" in report, report
    assert report.startswith("No date: too few independent witnesses agree on the best year.\n"), report

    for mark in "\u0000\u001a\u001f\u007f\u0081\u2800\ufff9":
        series["abbey-roofs"]["trees"] = [f"abbey-{number}{mark}" for number in (2, 3, 4)]
        assert ringdate(beam, entries, series, "--max-radius", "50") == plain, ascii(mark)

    series["abbey-roofs"]["trees"] = ["\u0130\u0323-1"]
    series["abbey-nave"]["trees"] = ["i\u0323-1"]
    assert ringdate(beam, entries, series, "--max-radius", "50") == plain

    series["abbey-roofs"]["trees"] = ["\u0000"]
    run = run_on(beam, entries, series, "--max-radius", "50")
    assert (run.returncode, run.stdout) == (3, ""), run
    assert "abbey-roofs" in run.stderr and "didn't name the reference's trees" in run.stderr, run


def a_window_casts_no_doubt_on_a_good_count():
    beam, entries, series = load_demo()
    window = ["--earliest", "1450", "--latest", "1486"]
    assert ringdate(beam, entries, series, *window) == (1, """\
No date: too few independent witnesses agree on the best year.

Sample:   88 rings, 86 of them usable
Searched: 400 km, and found 6 references making 5 witnesses
Needed:   3 witnesses with t >= 3.50, and a lead of 2.00 over the rival
Recounts: a gain of 0.30 withholds the date
Window:   AD 1450 to AD 1486

Best year: AD 1486, score 1.71, 0 witnesses

Strongest rival: AD 1476, score 1.47, 0 witnesses

Also: AD 1470, score 1.35, 0 witnesses

Also: AD 1469, score 1.29, 0 witnesses

Also: AD 1467, score 1.22, 0 witnesses
""")

    del beam[44]
    exit_code, report = ringdate(beam, entries, series, *window)
    assert exit_code == 1, report
    assert "\nRecount: AD 1487, score 7.40, 4 witnesses, with 1 ring added after ring 44\n" in report, report


harness.run_checks(globals())
