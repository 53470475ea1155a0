// An archive and a mirror for scenario tests.
import json
import server/scenarios { FakeResponse, PeerRequest, Peers }
import ./references { Reference }
import ./server { Entry }

// The building is at 52° N, 1° W, and each reference is some way due north of it.
pub data Holding { reference: Reference, kilometers: Int }

// Any call that comes within `gap` of the last one that was served gets a 429.
pub data RateLimit { gap: Duration, retry_after_s: Int? }

pub fn refusal(retry_after_s: Int?) -> FakeResponse {
  seconds = retry_after_s else return FakeResponse { status: 429 }
  FakeResponse { status: 429, headers: [("retry-after", "{seconds}")] }
}

pub shared type FakeArchive {
  pub holdings: List<Holding> = [],
  pub requests: List<Text> = [],  // such as "mirror site-1.json" or "archive within 50"
  pub times: List<Moment> = [],  // when each of those was made
  pub replaced: Map<Text, FakeResponse> = Map(),  // calls that go wrong, in the same form
  pub delays: Map<Text, Duration> = Map(),  // by peer
  pub busy_tries: Int = 0,  // how many tries of each download are turned away
  pub is_static: Bool = false,  // whether it lists everything, as a folder of files would
  pub limits: Map<Text, RateLimit> = Map(),  // by peer
  pub last_served: Map<Text, Moment> = Map(),  // by peer
}

pub FakeArchive is Peers {
  fn respond(edit self, request: PeerRequest) -> FakeResponse {
    delay_ms = @delays.get(request.peer)?.ms() else 0
    if @limits.get(request.peer) is some(limit) {
      if @last_served.get(request.peer) is some(served) and request.at - served < limit.gap {
        return FakeResponse { ..refusal(limit.retry_after_s), delay_ms }
      }

      @last_served[request.peer] = request.at
    }

    match request.route {
      ["GET", "references.json"] => {
        expect request.query.get("latitude") == "52" and request.query.get("longitude") == "-1"
        radius = request.query.get("radius_km")?.to_int() else return FakeResponse { status: 400 }
        @requests.push("{request.peer} within {radius}")
        @times.push(request.at)
        if @replaced.get("{request.peer} within {radius}") is some(response) { return response }
        listed = @holdings.filter(holding => @is_static or holding.kilometers <= radius)
        FakeResponse { body: catalog(listed), delay_ms }
      }
      ["GET", "references", name] => {
        @requests.push("{request.peer} {name}")
        @times.push(request.at)
        if @requests.count(made => made == "{request.peer} {name}") <= @busy_tries {
          return FakeResponse { status: 503, delay_ms }
        }

        if @replaced.get("{request.peer} {name}") is some(response) { return response }
        holding = @holdings.first_where(holding => "{holding.reference.id}.json" == name)
          else return FakeResponse { status: 404 }
        FakeResponse { body: series(holding.reference), delay_ms }
      }
      else => FakeResponse { status: 404 }
    }
  }
}

pub fn catalog(holdings: [Holding]) -> Text {
  entries = holdings.map(holding => {
    latitude = 52.0 + F64(holding.kilometers) / 111.2
    Entry { id: holding.reference.id, latitude, longitude: -1.0 }
  })

  json.object().put("references", entries).finish()
}

pub fn series(reference: Reference) -> Text {
  json.object()
    .put("id", reference.id)
    .put("trees", reference.trees)
    .put("first_year", reference.first_year)
    .put("last_year", reference.first_year + reference.rings.size - 1)
    .put("widths", reference.rings)
    .finish()
}

pub fn FakeArchive.hold(edit self, take reference: Reference, kilometers: Int) {
  @holdings.push(Holding { reference, kilometers })
}

pub fn FakeArchive.answer(edit self, peer: Str, id: Str, take response: FakeResponse) {
  @replaced["{peer} {id}.json"] = response
}

pub fn FakeArchive.answer_list(edit self, peer: Str, radius: Int, take response: FakeResponse) {
  @replaced["{peer} within {radius}"] = response
}

pub fn FakeArchive.withhold(edit self, peer: Str, id: Str) {
  @answer(peer, id, FakeResponse { status: 404 })
}

pub fn FakeArchive.slow_down(edit self, peer: Str, delay: Duration) { @delays[peer] = delay }

pub fn FakeArchive.ignore_radius(edit self) { @is_static = true }

pub fn FakeArchive.be_busy(edit self, tries: Int) { @busy_tries = tries }

pub fn FakeArchive.limit_rate(edit self, peer: Str, limit: RateLimit) { @limits[peer] = limit }
