// The archive and its mirror. Whatever one of them can't supply is asked of the other.
import tasks
import ./places { Place, Radius }
import ./references { Reference }
import ./server { Entry, Server }

const calls_at_once = 4

pub data Archive { primary: Server, mirror: Server? }

pub table Source | title: Str {
  primary        | "the archive"
  mirror         | "the mirror"
}

pub data Fetched<T> { value: T, source: Source }

pub type Wanted = list | reference(id: Text)

// No server could supply it. `reasons` has what went wrong at each.
pub data Unavailable { wanted: Wanted, reasons: List<(Source, Text)> }

// The servers, in the order to try them.
fn Archive.servers(self) -> List<(Source, Server)> {
  var servers: List<(Source, Server)> = [(:primary, @primary)]
  if @mirror is some(mirror) { servers.push((:mirror, mirror)) }
  servers
}

fn fetch<T: Owned>(
  servers: [(Source, Server)],
  take wanted: Wanted,
  ask: fn(Server) -> T fails server.Failure,
) -> Fetched<T> fails Unavailable {
  var reasons = List<(Source, Text)>()
  for (source, each_server) in servers {
    value = ask(each_server) catch failure {
      reasons.push((source, failure.reason))
      continue
    }

    return Fetched { value, source }
  }

  fail Unavailable { wanted, reasons }
}

pub fn Archive.list(self, center: Place, radius: Radius) -> Fetched<List<Entry>> fails Unavailable {
  claim before Server.list(_, place, kilometers) {
    identical(place, center) and kilometers == radius
  }

  claim if succeeds {
    any Server.list returned sent { identical(result.value, sent) }
  }

  claim if fails Unavailable(missing) { @were_all_asked(missing) }

  fetch(@servers(), :list, asked => asked.list(center, radius))
}

fn download_one(servers: [(Source, Server)], id: Str) -> Fetched<Reference> fails Unavailable {
  claim if succeeds { result.value.id == id }
  claim if fails Unavailable(missing) {
    missing.reasons.map(reason => reason.0) == servers.map(each => each.0)
  }

  fetch(servers, :reference(id), asked => asked.download(id))
}

// Returns all of these references in order, or fails.
pub fn Archive.download(self, ids: [Text]) -> List<Fetched<Reference>> fails Unavailable {
  claim if succeeds {
    result.size == ids.size and every at, id in ids { result[at].value.id == id }
  }

  claim if succeeds {
    every download in result {
      any Server.download returned sent { identical(download.value, sent) }
    }
  }

  claim if fails Unavailable(missing) { @were_all_asked(missing) }

  var servers = @servers(), downloads = List<Fetched<Reference>>()
  for batch in ids.chunks(calls_at_once) {
    invariant downloads.size <= ids.size
      and _rest.remaining().flat_map(rest => rest) == ids[downloads.size..]
    invariant every at, download in downloads { download.value.id == ids[at] }
    invariant (any each in servers { each.0 is :primary })
      and (@mirror is none or any each in servers { each.0 is :mirror })

    fetched = tasks.map(batch, id => download_one(servers, id))

    // A server that failed a whole batch is probably down, so don't wait for it on every call.
    if fetched.all(download => download.source != servers[0].0) { servers.reverse() }
    downloads.append(fetched)
  }

  downloads
}

// ## What the claims mean

spec fn Archive.were_all_asked(self, missing: Unavailable) -> Bool {
  (any reason in missing.reasons { reason.0 is :primary })
    and (@mirror is none or any reason in missing.reasons { reason.0 is :mirror })
}
