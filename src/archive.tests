import settings
import server/scenarios {
  Behavior, FakeResponse, Peers, peer_address, run_command, set_peer, set_peer_behavior,
}
import ./fake_archive { FakeArchive, Holding, RateLimit }
import ./forest

with scenarios

with Peers = FakeArchive {
  holdings: List.filled_by(10, at => Holding {
    reference: forest.site(u64(at), 1, 5),
    kilometers: 9,
  }),
}

// Downloads all that's listed, and prints a letter for the source of the list and of each
// reference.
fn download_all() -> u8 {
  {
    primary = server.at(settings.url("ARCHIVE") else return 2)
    archive = Archive { primary, mirror: server.at(settings.url("MIRROR") else return 2) }
    listed = archive.list(Place { latitude: 52.0, longitude: -1.0 }, 50)
    downloads = archive.download(listed.value.map(entry => entry.id))
    expect downloads.map(download => download.value)
      == List.filled_by(10, at => forest.site(u64(at), 1, 5))
    letters = downloads.map(download => download.source.name[..1]).join("")
    Console.print("{listed.source.name[..1]} {letters}")
  } catch e {
    match e {
      Unavailable(missing) =>
        Console.print("{missing.wanted} {missing.reasons.map(reason => reason.0)}")
      else => return 2
    }
  }

  0
}

// Runs `download_all` once `break_servers` has done its damage.
fn sources(break_servers: fn()) -> Text {
  var printed = ""
  variables: [Str] = ["ARCHIVE={peer_address("archive")}", "MIRROR={peer_address("mirror")}"]
  scenarios.run(download_all, autostart: false, settings: variables, () => {
    break_servers()
    printed = run_command("").stdout.trim()
  })

  printed
}

test "the mirror isn't called while the archive works" {
  expect sources(() => {}) == "p pppppppppp"
  expect Peers.requests.size == 11 and Peers.requests.all(request => request.starts_with("archive"))
}

test "the mirror supplies everything if the archive is down, slow or garbled" {
  fault = each(
    Behavior { response: :status(503) },
    Behavior { response: :drop },
    Behavior { delay: 1h },
    Behavior { body: "<html>" },
  )
  expect sources(() => set_peer_behavior("archive", fault)) == "m mmmmmmmmmm"
}

test "downloads keep their order when the first is the last to arrive" {
  late = FakeResponse { body: fake_archive.series(forest.site(0, 1, 5)), delay_ms: 5000 }
  expect sources(() => Peers.answer("archive", "site-0", late)) == "p pppppppppp"
}

test "the archive has ten seconds to answer" {
  (delay, expected) = each((9900ms, "p pppppppppp"), (10_100ms, "m mmmmmmmmmm"))
  expect sources(() => Peers.slow_down("archive", delay)) == expected
}

test "a redirect isn't followed, and the mirror is asked instead" {
  moved = FakeResponse { status: 302, headers: [("location", "/references/site-3.json")] }
  expect sources(() => Peers.answer("archive", "site-2", moved)) == "p ppmppppppp"
  expect Peers.requests.count(request => request == "archive site-3.json") == 1
}

test "the mirror supplies a reference that the archive sends without its gaps" {
  body = `{"id":"site-6","trees":["tree-6"],"first_year":1,"last_year":5,"widths":[1,2,3,4]}`
  expect sources(() => Peers.answer("archive", "site-6", FakeResponse { body })) == "p ppppppmppp"
}

test "the mirror supplies just the reference that the archive lacks" {
  expect sources(() => Peers.withhold("archive", "site-2")) == "p ppmppppppp"
}

test "after failing only three of a batch of four the archive is still asked first" {
  for at in 0..3 { Peers.withhold("archive", "site-{at}") }
  expect sources(() => {}) == "p mmmppppppp"
}

test "after failing a whole batch the archive is asked last, but is still asked" {
  for at in 0..4 { Peers.withhold("archive", "site-{at}") }
  expect sources(() => Peers.withhold("mirror", "site-9")) == "p mmmmmmmmmp"
}

test "a reference that neither can supply is a failure, and isn't skipped" {
  Peers.withhold("archive", "site-5")
  expect sources(() => Peers.withhold("mirror", "site-5"))
    == `reference("site-5") [primary, mirror]`
}

test "a list that neither can supply is a failure, and not an empty list" {
  printed = sources(() => {
    set_peer("archive", :status(500))
    set_peer("mirror", :status(404))
  })

  expect printed == "list [primary, mirror]"
}

test "a server that limits its callers supplies everything, if the other is down" {
  (gap, retry_after_s) = each<(Duration, Int?)>(
    (100ms, none),
    (1s, none),
    (1900ms, none),
    (1s, 1),
    (4500ms, 5),
    (15s, 15),
  )
  (limited, down, expected) =
    each(("archive", "mirror", "p pppppppppp"), ("mirror", "archive", "m mmmmmmmmmm"))
  Peers.limit_rate(limited, RateLimit { gap, retry_after_s })
  Peers.slow_down(limited, each(0ms, 700ms))
  expect sources(() => set_peer(down, :drop, optional: true)) == expected
}

test "a download is only given up for a 429 after three in a row with no other call under way" {
  (retry_after_s, wait) = each<(Int?, Duration)>((none, 1s), (4, 4s))
  refused = "site-{each(0, 3, 9)}"
  Peers.answer("archive", refused, fake_archive.refusal(retry_after_s))
  Peers.withhold("mirror", refused)

  // The rest of its batch are under way for longer than all of its waits together.
  Peers.slow_down("archive", 9s)
  expect sources(() => {}) == "reference(\"{refused}\") [primary, mirror]"

  // The last request of all is the mirror's.
  last = Peers.requests.size - 2
  expect Peers.requests[last - 2..=last].all(request => request == "archive {refused}.json")
  expect Peers.times[last - 1] - Peers.times[last - 2] >= wait
  expect Peers.times[last] - Peers.times[last - 1] >= wait
  for at in 0..last - 2 {
    if Peers.requests[at] != "archive {refused}.json" {
      expect Peers.times[last - 2] - Peers.times[at] >= 9s
    }
  }
}

test "the mirror stands in for an archive that refuses every download" {
  for at in 0..10 {
    Peers.answer("archive", "site-{at}", fake_archive.refusal(none))
  }

  expect sources(() => {}) == "p mmmmmmmmmm"
}
