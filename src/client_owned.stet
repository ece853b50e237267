// The settings and items that belong to the clients, for which a standard only has placeholders.
import error
import ./paths { Path }
import ./renames { Renaming }
import ./tree { Node }
import ./upgrades { Outcome }

// Fails with 400 unless each is a path in `standard`.
pub fn read_all(written: [Text], standard: Node) -> List<Path> {
  var owned = List<Path>()
  for at, text in written {
    owned.push(
      renames.path_in(standard, text) else fail error.with_field(
        error.bad_request("isn't a setting or item of the new standard", code: "bad_path"),
        "client_owned[{at}]",
      )
    )
  }

  owned
}

// Settles the undecided conflicts within `owned` as `keep_site`, unless that's costly. The merge
// has kept the site's side of those already, so its result stands.
pub fn settle(edit outcome: Outcome, owned: Set<Path>, renamings: [Renaming]) {
  if owned.is_empty() { return }

  later_paths = followed(outcome, renamings)
  for at, edit one in outcome.raised {
    if one.choice is none
        and not outcome.costly.has(one.id)
        and paths.is_within(one.conflict.path, owned)
        and (at >= later_paths.size or paths.is_within(later_paths[at], owned)) {
      one.choice = :keep_site
    }
  }
}

// The first conflicts may be over the renames of skipped versions, and have those versions' paths.
// This is where the later renames take each of those.
fn followed(outcome: Outcome, renamings: [Renaming]) -> List<Path> {
  var places = List<Path>()
  for at, count in outcome.raised_before {
    newer = outcome.raised[places.size..count].map(one => one.conflict.path)
    places = renamings[at].follow(places + newer)
  }

  places
}
