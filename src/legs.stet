// What each version did in a site. An upgrade has one leg for every version that it goes through,
// and a reversal goes back by those of its wave.
import ./renames { Rename, Renaming }

pub data Leg {
  renaming: Renaming,          // As `Content.renamings` gives it for this site.
  ahead: List<Rename> = [],    // The moves of items that the client had made already.
  skipped: List<Rename> = [],  // The renames that weren't made.
  spared: Set<Text> = Set(),   // The digests of the fields that already had a rename's new name.
  raised_before: Size = 0,     // How many of the upgrade's conflicts came first. It isn't saved.
}

// The renames, from where this site had each item.
pub fn Leg.own(self) -> Renaming { @renaming.starting_from(@ahead) }

// The renames that were made. Their inverse takes back just those.
pub fn Leg.made(self) -> Renaming {
  var made = @own().without(@skipped)
  made.fields = made.fields.sparing(@spared)
  made
}

pub fn renames_made(legs: [Leg]) -> List<Renaming> { legs.map(leg => leg.made()) }
