// One server that holds the archive. README.md describes the protocol.
import json { Json }
import web
import ./places { Latitude, Longitude, Place, Radius }
import ./references { Reference }
import ./rings { Ring }
import ./tree_names { tree_key }
import ./tries

pub type Server { api: web.Client }

// The server couldn't be reached, refused the call, or sent something that can't be trusted.
pub data Failure { reason: Text }

pub fn at(url: Url) -> Server { Server { api: web.Client { site: web.site(url) } } }

fn Server.get<T: Json + Owned>(self, path: Url) -> T fails Failure {
  tries.get(@api, path).parse_json<T>() catch e { fail Failure { reason: e.operator_message() } }
}

pub data Entry { id: Text, latitude: Latitude, longitude: Longitude }
pub Entry is Json

data Catalog is Json { references: List<Entry> }

// Lists the references within the radius, and perhaps others too.
pub fn Server.list(self, center: Place, radius: Radius) -> List<Entry> fails Failure {
  claim if succeeds {
    any Server.get<Catalog>(_, _) returned catalog { identical(result, catalog.references) }
  }

  Place { latitude, longitude } = center
  @get<Catalog>(
    "/references.json?latitude={latitude}&longitude={longitude}&radius_km={radius}"
  ).references
}

data Series is Json {
  id: Text,
  trees: List<Text>,
  first_year: i32,
  last_year: i32,
  widths: List<Ring>,
}

fn checked(series: Series, id: Str) -> Reference fails Failure {
  claim succeeds == is_sound(series, id)
  claim if succeeds { is_copy_of(result, series) }

  if series.id != id { fail Failure { reason: "it sent another reference" } }

  // A server that left out its gaps would shift every later ring into the wrong year.
  years = Int(series.last_year) - series.first_year + 1
  if series.widths.size != years {
    fail Failure { reason: "it sent {series.widths.size} widths for {years} years" }
  }

  trees = series.trees.map(tree => tree_key(tree))
  if trees.is_empty() or trees.any(tree => tree.is_empty()) {
    fail Failure { reason: "it didn't name the reference's trees" }
  }

  Reference { id, trees, first_year: series.first_year, rings: series.widths }
}

pub fn Server.download(self, id: Str) -> Reference fails Failure {
  claim if succeeds { result.id == id }
  claim if succeeds {
    any Server.get<Series>(_, _) returned series {
      is_sound(series, id) and is_copy_of(result, series)
    }
  }

  checked(@get<Series>("/references/{id}.json"), id)
}

// ## What the claims mean

spec fn is_sound(series: Series, id: Str) -> Bool {
  series.id == id
    and series.first_year + series.widths.size - 1 == series.last_year
    and series.trees.size > 0
    and every tree in series.trees { tree_key(tree).size > 0 }
}

// Whether the reference has all of the series' trees, and each of its widths in the same year.
spec fn is_copy_of(reference: Reference, series: Series) -> Bool {
  reference.id == series.id
    and reference.first_year == series.first_year
    and identical(reference.rings, series.widths)
    and reference.trees.size == series.trees.size
    and every at, tree in series.trees { reference.trees[at] == tree_key(tree) }
}
