// The archive and its mirror. Whatever one of them can't supply is asked of the other.
import tasks
import ./places { Place, Radius }
import ./references { Reference }
import ./server { Entry, Server }

const calls_at_once = 4

pub data Archive { primary: Server, mirror: Server? }

pub table Source | title: Str {
  primary        | "the archive"
  mirror         | "the mirror"
}

pub data Fetched<T> { value: T, source: Source }

pub type Wanted = list | reference(id: Text)

// No server could supply it. `reasons` has what went wrong at each.
pub data Unavailable { wanted: Wanted, reasons: List<(Source, Text)> }

// The servers, in the order to try them.
fn Archive.servers(self) -> List<(Source, Server)> {
  var servers: List<(Source, Server)> = [(:primary, @primary)]
  if @mirror is some(mirror) { servers.push((:mirror, mirror)) }
  servers
}

fn fetch<T: Owned>(
  servers: [(Source, Server)],
  take wanted: Wanted,
  ask: fn(Server) -> T fails server.Failure,
) -> Fetched<T> fails Unavailable {
  var reasons = List<(Source, Text)>()
  for (source, each_server) in servers {
    value = ask(each_server) catch failure {
      reasons.push((source, failure.reason))
      continue
    }

    return Fetched { value, source }
  }

  fail Unavailable { wanted, reasons }
}

pub fn Archive.list(self, center: Place, radius: Radius) -> Fetched<List<Entry>> fails Unavailable {
  fetch(@servers(), :list, asked => asked.list(center, radius))
}

// Returns all of these references in order, or fails.
pub fn Archive.download(self, ids: [Text]) -> List<Fetched<Reference>> fails Unavailable {
  claim if succeeds { result.size == ids.size }

  var servers = @servers(), downloads = List<Fetched<Reference>>()
  for batch in ids.chunks(calls_at_once) {
    fetched = tasks.map(batch, id => fetch(servers, :reference(id), asked => asked.download(id)))

    // A server that failed a whole batch is probably down, so don't wait for it on every call.
    if fetched.all(download => download.source != servers[0].0) { servers.reverse() }
    downloads.append(fetched)
  }

  downloads
}
