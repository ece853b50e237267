// A wave that a test has drawn, and where its renames should take each path.
import ../conflicts { Decisions }
import ../contents { Content }
import ../legs { renames_made }
import ../paths { Path, Step }
import ../renames { Rename, Renaming }
import ../reversals
import ../tree { Node }
import ../upgrades { Outcome }

// An upgrade of `before` from `base` to `standard`, with every conflict decided.
pub data Wave {
  base: Node,
  before: Content,
  renamings: List<Renaming>,
  standard: Node,
  outcome: Outcome,
}

pub fn Wave.undone(self, current: Content, decisions: Decisions = Map()) -> Outcome {
  reversals.undo(@before, @outcome.content, current, @outcome.legs, decisions)
}

pub fn is_within(place: [Step], ancestor: [Step]) -> Bool {
  ancestor.size <= place.size and place[..ancestor.size] == ancestor
}

// Written apart from `renames.follow`, so that it can judge it.
pub fn new_place(renaming: [Rename], place: [Step]) -> Path {
  around = renaming.filter(rename => is_within(place, rename.from))
  rename = around.max_by(rename => rename.from.size) else return place
  rename.to + place[rename.from.size..]
}

// Where `place` is at first, and after each of `renamings`. A field's rename has no model, so only
// a path with such a field in it is left to the program's own code.
pub fn trail(renamings: [Renaming], place: [Step]) -> List<Path> {
  var names: List<Path> = [place]
  for at, renaming in renamings {
    if renaming.fields.may_rename(names[at]) {
      names += renaming.follow([names[at]])
    } else {
      names.push(new_place(renaming.paths, names[at]))
    }
  }

  names
}

// Where `place` is before the wave, and after each of its versions.
pub fn Wave.trail(self, place: [Step]) -> List<Path> { trail(@renamings, place) }

pub fn Wave.destination(self, place: [Step]) -> Path { @trail(place)[@renamings.size] }

// The renames that take the wave back.
pub fn Wave.back(self) -> List<Renaming> {
  renames_made(@outcome.legs).reversed().map(renaming => renaming.inverse())
}

// Where `place` is after the wave, and as each of its versions is undone.
pub fn Wave.trail_back(self, place: [Step]) -> List<Path> { trail(@back(), place) }
