// One server that holds the archive. README.md describes the protocol.
import json { Json }
import unicode
import web
import ./places { Latitude, Longitude, Place, Radius }
import ./references { Reference }
import ./rings { Ring }

pub type Server { api: web.Client }

// The server couldn't be reached, refused the call, or sent something that can't be trusted.
pub data Failure { reason: Text }

// Every call only reads, so one that fails can simply be made again.
pub fn at(url: Url) -> Server {
  Server { api: web.Client { site: web.site(url), retry: web.Retry { max_attempts: 3 } } }
}

fn Server.get<T: Json + Owned>(self, path: Url) -> T fails Failure {
  @api.get_json<T>(path) catch e { fail Failure { reason: e.operator_message() } }
}

pub data Entry { id: Text, latitude: Latitude, longitude: Longitude }
pub Entry is Json

data Catalog is Json { references: List<Entry> }

// Lists the references within the radius, and perhaps others too.
pub fn Server.list(self, center: Place, radius: Radius) -> List<Entry> fails Failure {
  Place { latitude, longitude } = center
  @get<Catalog>(
    "/references.json?latitude={latitude}&longitude={longitude}&radius_km={radius}"
  ).references
}

data Series is Json {
  id: Text,
  trees: List<Text>,
  first_year: i32,
  last_year: i32,
  widths: List<Ring>,
}

fn checked(series: Series, id: Str) -> Reference fails Failure {
  claim if succeeds {
    result.id == id
      and result.trees.size > 0
      and result.first_year == series.first_year
      and identical(result.rings, series.widths)
      and series.first_year + result.rings.size - 1 == series.last_year
  }

  if series.id != id { fail Failure { reason: "it sent another reference" } }

  // A server that left out its gaps would shift every later ring into the wrong year.
  years = Int(series.last_year) - series.first_year + 1
  if series.widths.size != years {
    fail Failure { reason: "it sent {series.widths.size} widths for {years} years" }
  }

  // Taking two spellings for two trees could count a witness twice.
  trees = series.trees.map(tree => unicode.lower(unicode.trim(tree)))
  if trees.is_empty() or trees.any(tree => tree.is_empty()) {
    fail Failure { reason: "it didn't name the reference's trees" }
  }

  Reference { id, trees, first_year: series.first_year, rings: series.widths }
}

pub fn Server.download(self, id: Str) -> Reference fails Failure {
  checked(@get<Series>("/references/{id}.json"), id)
}
