// These go through a download, so that they also show that it uses these tries and adds none.
import ./server { Failure, oak }

test "a server that's busy or silent gets three tries, and no more" {
  failures = each(2, 3)
  trouble = each(web.reply(503), web.reply(429), :timed_out)
  var http = web.FakeHttp { replies: List.filled(failures, trouble) }
  http.by_url["https://archive.example/references/oak.json"] = web.reply(200, oak)
  with Http = edit http {
    if failures == 2 {
      expect server.at("https://archive.example").download("oak").id == "oak"
    } else {
      expect server.at("https://archive.example").download("oak") fails Failure { .. }
    }
  }

  expect http.sent.size == 3
}

table Trouble     | status: u16 | retry_after_s: Int? {
  refused         | 429         | none
  refused_for_3s  | 429         | 3
  refused_for_18s | 429         | 18
  busy            | 503         | none
  busy_for_18s    | 503         | 18
  broken          | 500         | none
}

fn Trouble.reply(self) -> web.SendResult {
  seconds = @retry_after_s else return web.reply(@status)
  web.reply(@status, "", [("retry-after", "{seconds}")])
}

// Follows README.md, and returns how many tries a lone call gets, and how long it's asked to wait
// between them. The try after the last trouble succeeds.
fn tries_and_waiting(troubles: [Trouble]) -> (Int, Duration) {
  var refusals = 0, failures = 0, waiting = 0s
  for at, trouble in troubles {
    is_refusal = trouble.status == 429
    refusals = if is_refusal { refusals + 1 } else { 0 }
    if not is_refusal { failures += 1 }
    wait = Duration.from_seconds(trouble.retry_after_s else if is_refusal { 1 } else { 0 })
    if trouble is :broken or refusals == 3 or failures == 3 or waiting + wait > 36s {
      return (at + 1, waiting)
    }

    waiting += wait
  }

  (troubles.size + 1, waiting)
}

test "a call waits as it's asked to, and is given up just when a plain model says" (
  troubles: List<Trouble>,
) {
  replies = troubles.map(trouble => trouble.reply()) + [web.reply(200, oak)]
  var http = web.FakeHttp { replies }, is_fetched = true
  start = Clock.monotonic()
  with Http = edit http {
    _ = server.at("https://archive.example").download("oak") catch _ { is_fetched = false }
  }

  (tries, waiting) = tries_and_waiting(troubles)
  expect http.sent.size == tries and is_fetched == (tries == replies.size)
  expect waiting <= Clock.monotonic() - start < waiting + 900ms
}
