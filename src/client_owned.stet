// The settings and items that belong to the clients, for which a standard only has placeholders.
import error
import ./conflicts { Raised }
import ./paths { Path }
import ./rename_checks
import ./tree { Node }
import ./upgrades { Outcome }

// Fails with 400 unless each is a path in `standard`.
pub fn read_all(written: [Text], standard: Node) -> List<Path> {
  var owned = List<Path>()
  for at, text in written {
    owned.push(
      rename_checks.path_in(standard, text) else fail error.with_field(
        error.bad_request("isn't a setting or item of the new standard", code: "bad_path"),
        "client_owned[{at}]",
      )
    )
  }

  owned
}

spec fn is_owned(one: Raised, owned: Set<Path>) -> Bool {
  any place: Path {
    owned.has(place) and place.size > 0 and place.is_prefix_of(one.conflict.path)
  }
}

// Settles the undecided conflicts within `owned` as `keep_site`, unless that's costly. The merge
// has kept the site's side of those already, so its result stands.
pub fn settle(edit outcome: Outcome, owned: Set<Path>) {
  claim identical(outcome.content, old outcome.content)
  claim outcome.raised.size == (old outcome.raised).size

  // Nothing changes for a conflict that's decided, is outside `owned` or is costly.
  claim every at, was in old outcome.raised {
    if was.choice is not none or not is_owned(was, owned) or outcome.costly.has(was.id) {
      identical(outcome.raised[at], was)
    }
  }

  // Each of the others is kept, unless it came up in a skipped version.
  claim every at, was in old outcome.raised {
    if was.choice is none
        and is_owned(was, owned)
        and not outcome.costly.has(was.id)
        and every leg in outcome.legs { leg.raised_before <= at } {
      identical(outcome.raised[at], Raised { ..was, choice: :keep_site })
    }
  }

  if owned.is_empty() { return }

  later_paths = followed(outcome)
  for at, edit one in outcome.raised {
    if one.choice is none
        and not outcome.costly.has(one.id)
        and paths.is_within(one.conflict.path, owned)
        and (at >= later_paths.size or paths.is_within(later_paths[at], owned)) {
      one.choice = :keep_site
    }
  }
}

// The first conflicts may be over the renames of skipped versions, and have those versions' paths.
// This is where the later renames take each of those.
fn followed(outcome: Outcome) -> List<Path> {
  claim result.is_empty() or any leg in outcome.legs { leg.raised_before == result.size }

  var places = List<Path>()
  for leg in outcome.legs {
    if leg.raised_before == 0 { continue }
    newer = outcome.raised[places.size..leg.raised_before].map(one => one.conflict.path)
    places = leg.renaming.follow(places + newer)
  }

  places
}
