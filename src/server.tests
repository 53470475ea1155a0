pub const oak =
  `{"id":"oak","trees":["T1"," t2 "],"first_year":-1,"last_year":2,"widths":[1.5,null,0,2]}`

fn download_oak(body: Str) -> Reference {
  var http = web.FakeHttp { replies: [web.reply(200, body)] }
  with Http = edit http { at("https://archive.example").download("oak") }
}

test "a reference keeps its gaps, and its trees' names lose their case and padding" {
  expect download_oak(oak)
    == Reference { id: "oak", trees: ["t1", "t2"], first_year: -1, rings: [1.5, none, 0.0, 2.0] }
}

test "a reference whose widths don't fill its years is refused" {
  expect download_oak(oak.replace("null,", "")) fails Failure {
    reason: "it sent 3 widths for 4 years",
  }

  expect download_oak(oak.replace("null,", "1,1,")) fails Failure {
    reason: "it sent 5 widths for 4 years",
  }
}

test "a reference that doesn't name its trees is refused" {
  expect download_oak(oak.replace(`"T1"," t2 "`, each("", `"T1"," "`))) fails Failure {
    reason: "it didn't name the reference's trees",
  }
}

test "another reference than the one asked for is refused" {
  expect download_oak(oak.replace("oak", "elm")) fails Failure {
    reason: "it sent another reference",
  }
}

test "a damaged reference is refused" {
  body = each(
    oak[..60],
    "<html>",
    oak.replace("1.5", "-999"),
    oak.replace("1.5", "1e999"),
    oak.replace("-1", "-9999999999"),
    oak.replace(`"first_year"`, `"trees":["t3"],"first_year"`),
  )
  expect download_oak(body) fails Failure { .. }
}

test "a list is asked for by place and radius, and again if the server is busy" {
  catalog = `{"references":[{"id":"oak","latitude":52,"longitude":-1.5}]}`
  var http = web.FakeHttp { replies: [web.reply(503), web.reply(200, catalog)] }
  with Http = edit http {
    entries = at("https://archive.example/v1").list(Place { latitude: 52.25, longitude: -1.0 }, 50)
    expect entries == [Entry { id: "oak", latitude: 52.0, longitude: -1.5 }]
  }

  expect http.sent[1].url
    == "https://archive.example/v1/references.json?latitude=52.25&longitude=-1&radius_km=50"
}

test "a damaged list is refused, and isn't taken for a shorter one" {
  body = each(
    `{}`,
    `[]`,
    `{"references":null}`,
    `{"error":"try later"}`,
    `{"references":[{"id":"oak","latitude":52,"longitude":-1}`,
    `{"references":[{"id":"oak","latitude":52,"longitude":-1},null]}`,
    `{"references":[{"id":"oak","latitude":52}]}`,
    `{"references":[{"id":"oak","latitude":520,"longitude":-1}]}`,
    `{"references":[{"id":"oak","latitude":52,"longitude":-1}],"references":[]}`,
  )
  var http = web.FakeHttp { replies: [web.reply(200, body)] }
  with Http = edit http {
    building = Place { latitude: 52.0, longitude: -1.0 }
    expect at("https://archive.example").list(building, 50) fails Failure { .. }
  }
}

test "an id can't lead to another path" {
  var http = web.FakeHttp { replies: [web.reply(404)] }
  with Http = edit http {
    expect at("https://archive.example").download("../../admin") fails Failure { .. }
    expect at("https://archive.example").download("a b?c#d") fails Failure { .. }
  }

  expect http.sent.map(sent => sent.url)
    == ["https://archive.example/references/a%20b%3Fc%23d.json"]
}
