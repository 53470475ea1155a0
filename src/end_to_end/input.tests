// Which samples and settings the command accepts, and how it refuses the rest.
import server/scenarios { CommandResult, Peers, set_peer }
import ../fake_archive { FakeArchive }
import ../forest
import ../main {
  beam, dated_1487, hold_sites, ringdate, sample_text, six_rings, summary, with_beam,
}

with scenarios
with Peers = FakeArchive {}

test "a bad sample is refused before any call is made" {
  with_beam(() => {
    expect ringdate("-", "1.5\n-999\n") == CommandResult {
      exit_code: 2,
      stderr: "ringdate: line 2 of the sample: expected one width of 0 or more, such as 1.25, or ? if it wasn't measured\n",
    }

    expect ringdate("- --min-overlap 86", beam()) == CommandResult {
      exit_code: 2,
      stderr: "ringdate: the sample has 85 usable rings, and --min-overlap is 86\n",
    }

    scenarios.write_file("latin-1.txt", concat(["# Ch", [0xea], "ne\n", beam()]))
    expect ringdate("latin-1.txt")
      == CommandResult { exit_code: 2, stderr: "ringdate: the sample isn't UTF-8 text\n" }

    expect ringdate("lost.txt")
      == CommandResult { exit_code: 2, stderr: "ringdate: lost.txt: no such file or folder\n" }
  })

  expect Peers.requests.is_empty()
}

test "a spreadsheet's #N/A near the bark is refused, and doesn't make the date a year early" {
  hold_sites([10, 20, 30])
  with_gap = sample_text(forest.tree(99, 1400, 1479) + [none] + forest.tree(99, 1481, 1487))
  with_beam(() => {
    expect summary(ringdate("-", with_gap)) == (0, dated_1487)
    run = ringdate("-", with_gap.replace("?", "#N/A"))
    expect summary(run) == (2, "")
    expect run.stderr.starts_with("ringdate: line 81 of the sample: ")
  })
}

test "a ring that's commented out is refused, and doesn't make the date a year early" {
  hold_sites([10, 20, 30])
  text =
    sample_text(forest.tree(99, 1400, 1479)) + "# 0.94\n" + sample_text(forest.tree(99, 1481, 1487))
  with_beam(() => {
    run = ringdate("-", text)
    expect summary(run) == (2, "")
    expect run.stderr.starts_with("ringdate: line 81 of the sample: ")
  })

  expect Peers.requests.is_empty()
}

test "comments above the first ring are accepted, and the search begins" {
  text = "# tie beam\n#\n# widths in mm\n1.2\n1.4\n?\n0.9\n1.1\n1.7\n"
  with_beam(() => {
    set_peer("archive", :drop)
    run = ringdate("- --min-overlap 5", text)
    expect summary(run) == (3, "") and run.stderr.contains("can't get the list")
  })
}

test "two beams in one file are refused, and aren't dated as one" {
  hold_sites([10, 20, 30])
  text = "# beam 1\n{beam()}# beam 2\n{sample_text(forest.tree(98, 1300, 1330))}"
  with_beam(() => {
    run = ringdate("-", text)
    expect summary(run) == (2, "")
    expect run.stderr.starts_with("ringdate: line 90 of the sample: ")
  })
}

test "zeros that pad a sample are refused, and don't make the date late" {
  hold_sites([10, 20, 30])
  with_beam(() => {
    expect ringdate("-", beam() + "0\n0\n") == CommandResult {
      exit_code: 2,
      stderr: "ringdate: line 89 of the sample: zeros at the end would make the date late, so remove any padding, or write ? for a ring that's known to be there\n",
    }
  })

  expect Peers.requests.is_empty()
}

test "only the zeros that close a sample are refused, from the first of them" {
  (text, exit_code, message) = each(
    ("# tie beam\n{six_rings}0\n0.00\n", 2, "line 8 "),
    ("1.2\n1.4\n0\n0.9\n1.1\n1.7\n1.3\n?\n0.0\n", 2, "line 9 "),
    ("0\n{six_rings}0\n?\n", 3, "list"),
  )
  with_beam(() => {
    set_peer("archive", :drop, optional: true)
    run = ringdate("- --min-overlap 5", text)
    expect (run.exit_code, run.stdout) == (exit_code, "") and run.stderr.contains(message)
  })
}

test "a cell that isn't a ring is refused at its line, and so is a sample with too few usable rings" {
  (text, min_overlap, message) = each(
    ("1.2\n1.4\n#N/A\n0.9\n1.1\n1.7\n1.3\n", 5, "line 3 "),
    ("{six_rings}\n", 5, "line 7 "),
    ("{six_rings}?\n?\n?\n?\n1.5\n", 7, "has 6 usable"),
  )
  with_beam(() => {
    scenarios.write_file("short.txt", text)
    run = ringdate("short.txt --min-overlap {min_overlap}")
    expect (run.exit_code, run.stdout) == (2, "") and run.stderr.contains(message)
  })
}

test "a sample from Windows is accepted, and its last ring is usable across three gaps" {
  text = "\u{feff}{six_rings}?\n?\n?\n1.5\n".replace("\n", "\r\n")
  with_beam(() => {
    set_peer("archive", :drop)
    run = ringdate("- --min-overlap 7", text)
    expect (run.exit_code, run.stdout) == (3, "") and run.stderr.contains("can't get the list")
  })
}

test "a setting that makes no sense is refused" {
  option = each(
    "--witnesses 1",
    "--min-lead 0",
    "--min-t -1",
    "--min-overlap 2",
    "--max-radius 0",
    "--mirror ftp://x",
  )
  with_beam(() => {
    run = ringdate("beam.txt {option}")
    expect run.exit_code == 2 and run.stderr.contains(option.cut(' ').0)
  })
}
