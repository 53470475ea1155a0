// Searches the archive outward from the building, until a date can be proposed or the limit is
// reached.
import ./archive { Archive, Source }
import ./growth { Index }
import ./places { Place, Radius }
import ./references { Comparison }
import ./rules { Rules }
import ./server { Entry, Server }
import ./verdict { Finding }

pub data Plan {
  building: Place,
  first_radius: Radius,
  max_radius: Radius,
  excluded: List<Text>,
  rules: Rules,
}

pub data Origin { kilometers: F64, source: Source }

pub data Outcome {
  radius: Radius,
  list_source: Source,            // the mirror, if it supplied the list for any circle
  comparisons: List<Comparison>,  // nearest first, and then by id
  origins: Map<Text, Origin>,     // by reference id
  not_found: List<Text>,          // the excluded ids that no list placed within its circle
  finding: Finding,
}

data Nearby { id: Text, kilometers: F64 }

fn kilometers_away(entry: Entry, plan: Plan) -> F64 {
  plan.building.kilometers_to(Place { latitude: entry.latitude, longitude: entry.longitude })
}

// Returns the ids that the list doesn't put within the circle.
fn not_in_circle(ids: [Text], entries: [Entry], plan: Plan, radius: Radius) -> List<Text> {
  claim every id: Text {
    result.has(id) == (ids.has(id) and not is_in_circle(id, entries, plan, radius))
  }

  ids.filter(id => {
    not entries.any(entry => entry.id == id and kilometers_away(entry, plan) <= F64(radius))
  })
}

// Returns the entries that are within the radius and not excluded, nearest first and each once.
fn nearby(entries: [Entry], plan: Plan, radius: Radius) -> List<Nearby> {
  claim every each in result { is_wanted(each.id, entries, plan, radius) }
  claim every entry in entries {
    if is_wanted(entry.id, entries, plan, radius) {
      any each in result { each.id == entry.id }
    }
  }

  claim result.all_distinct(each => each.id)

  var found = List<Nearby>(), listed = Set.of(plan.excluded)
  for at, entry in entries {
    invariant found.all_distinct(each => each.id)
    invariant every each in found {
      listed.has(each.id) and is_wanted(each.id, entries, plan, radius)
    }

    invariant every id in plan.excluded { listed.has(id) }
    invariant every id in listed {
      plan.excluded.has(id) or any each in found { each.id == id }
    }

    invariant every done in entries[..at] {
      if distance_km(done, plan) <= F64(radius) { listed.has(done.id) }
    }

    kilometers = kilometers_away(entry, plan)
    if kilometers <= F64(radius) and listed.add(entry.id) {
      found.push(Nearby { id: entry.id, kilometers })
    }
  }

  found.sorted_by(each => (each.kilometers, each.id[..]))
}

// A wider circle's list can add a nearer reference, if the archive has changed since the last.
fn sort_nearest_first(edit comparisons: List<Comparison>, origins: Map<Text, Origin>) {
  claim is_permutation(comparisons, old comparisons)
  claim every each in comparisons {
    any kept in old comparisons { identical(kept, each) }
  }

  claim every each in old comparisons {
    any kept in comparisons { identical(kept, each) }
  }

  claim if (old comparisons).all_distinct(each => each.id) {
    comparisons.all_distinct(each => each.id)
  }

  comparisons.sort_by(each => (origins[each.id].kilometers, each.id[..]))
}

pub fn search(sample: [Index], from: Archive, plan: Plan) -> Outcome fails archive.Unavailable {
  // There's no outcome from partial evidence, and no giving up before the limit.
  claim if succeeds { Archive.list never failed and Archive.download never failed }
  claim if succeeds {
    result.finding.verdict is :dated(_) or result.radius == plan.max_radius
  }

  claim if succeeds {
    is_last_circle = result.radius == plan.max_radius
    result.finding == verdict.judge(sample, result.comparisons, plan.rules, is_last_circle)
  }

  claim if succeeds {
    result.finding.has_strongest_recounts(sample, result.comparisons, plan.rules)
  }

  // Each circle is around the building, and the one that's reported is the last and the largest.
  claim before Archive.list(_, center, radius) {
    identical(center, plan.building) and radius <= plan.max_radius
  }

  claim if succeeds {
    last Archive.list(_, _, radius) returned _ and radius == result.radius
  }

  claim if succeeds {
    every Archive.list(_, _, radius) returned _ { radius <= result.radius }
  }

  // Any circle's list can add a reference, so the outcome owns up to each that the mirror supplied.
  claim if succeeds { (result.list_source is :mirror) == did_mirror_list() }

  claim if succeeds { are_just_those_wanted(result.comparisons, plan) }
  claim if succeeds { were_downloaded(result.comparisons, sample, plan) }
  claim if succeeds { have_just_these_origins(result.comparisons, result.origins) }
  claim if succeeds { are_just_those_not_found(result.not_found, plan) }

  var comparisons = List<Comparison>(), origins = Map<Text, Origin>()
  var radius = Radius(min(plan.first_radius, plan.max_radius))
  var list_source = Source.primary, not_found = plan.excluded
  loop {
    invariant radius <= plan.max_radius
    invariant every Archive.list(_, _, earlier) returned _ { earlier <= radius }
    invariant (list_source is :mirror) == did_mirror_list()
    invariant are_just_those_not_found(not_found, plan)
    invariant are_just_those_wanted(comparisons, plan)
    invariant were_downloaded(comparisons, sample, plan)
    invariant have_just_these_origins(comparisons, origins)

    listed = from.list(plan.building, radius)
    if listed.source is :mirror { list_source = :mirror }
    not_found = not_in_circle(not_found, listed.value, plan, radius)
    added = nearby(listed.value, plan, radius).filter(each => not origins.has(each.id))
    spec known = comparisons
    for at, download in from.download(added.map(each => each.id)) {
      invariant comparisons.size == known.size + at and identical(comparisons[..known.size], known)
      invariant every done in 0..at { comparisons[known.size + done].id == added[done].id }
      invariant were_downloaded(comparisons, sample, plan)
      invariant have_just_these_origins(comparisons, origins)

      comparisons.push(references.compare(sample, download.value, plan.rules.min_overlap))
      origins[added[at].id] = Origin { kilometers: added[at].kilometers, source: download.source }
    }

    prove are_just_those_wanted(comparisons, plan)
    sort_nearest_first(edit comparisons, origins)
    prove are_just_those_wanted(comparisons, plan)

    // Everything found so far is judged together, since a whole circle may hold a rival.
    wider = places.widen(radius, plan.max_radius)
    finding = verdict.judge(sample, comparisons, plan.rules, is_last_circle: wider is none)
    if finding.verdict is not :dated(_) and wider is some(next) {
      radius = next
      continue
    }

    return Outcome { radius, list_source, comparisons, origins, not_found, finding }
  }
}

// ## What the claims mean

spec fn distance_km(entry: Entry, plan: Plan) -> F64 {
  plan.building.kilometers_to(Place { latitude: entry.latitude, longitude: entry.longitude })
}

spec fn is_in_circle(id: Text, entries: [Entry], plan: Plan, radius: Radius) -> Bool {
  any entry in entries { entry.id == id and distance_km(entry, plan) <= F64(radius) }
}

// Whether the list puts this reference within the circle, and the user hasn't excluded it.
spec fn is_wanted(id: Text, entries: [Entry], plan: Plan, radius: Radius) -> Bool {
  not plan.excluded.has(id) and is_in_circle(id, entries, plan, radius)
}

// Whether each was downloaded, and is compared with the sample as it came.
spec fn were_downloaded(comparisons: [Comparison], sample: [Index], plan: Plan) -> Bool {
  every comparison in comparisons {
    any Server.download returned reference {
      identical(comparison, references.compare(sample, reference, plan.rules.min_overlap))
    }
  }
}

// Whether these are just the references that the lists so far want, each once.
spec fn are_just_those_wanted(comparisons: [Comparison], plan: Plan) -> Bool {
  comparisons.all_distinct(comparison => comparison.id)
    and (every comparison in comparisons {
      any Archive.list(_, _, radius) returned listed {
        is_wanted(comparison.id, listed.value, plan, radius)
      }
    })
    and every Archive.list(_, _, radius) returned listed {
      every entry in listed.value {
        if is_wanted(entry.id, listed.value, plan, radius) {
          any comparison in comparisons { comparison.id == entry.id }
        }
      }
    }
}

spec fn have_just_these_origins(comparisons: [Comparison], origins: Map<Text, Origin>) -> Bool {
  (every comparison in comparisons { origins.has(comparison.id) }) and every id, _ in origins {
    any comparison in comparisons { comparison.id == id }
  }
}

spec fn did_mirror_list() -> Bool {
  any Archive.list returned listed { listed.source is :mirror }
}

// Whether these are just the excluded ids that no list so far has put within its circle.
spec fn are_just_those_not_found(ids: [Text], plan: Plan) -> Bool {
  (every id in ids { plan.excluded.has(id) }) and every id in plan.excluded {
    ids.has(id)
      != any Archive.list(_, _, radius) returned listed {
        is_in_circle(id, listed.value, plan, radius)
      }
  }
}
