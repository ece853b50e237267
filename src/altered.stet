// What a blocked rename's conflict lists as `altered`. `keep_site` drops the settings that were to
// move, so the conflict has to show all that the client had in them.
//
// It's usually enough to show a setting as it's moving. The exception is a conflict that also keeps
// an item from its rename. The version's renames are then tried again, but that conflict isn't
// raised again, so it has to stand for all that the later tries leave in its settings. Say that
// `nav` becomes `menu` and `nav[jobs]` becomes `menu[careers]`, and the client has their own
// `menu`. `nav` is then shown whole, with any items that stay in it and any fields whose rename is
// blocked.
import ./pairs { Moving, Pair }
import ./paths { Path, Step }
import ./renames { Rename }
import ./tree { Node }

// The renamed settings that the client has customized, before anything in them is renamed. Only
// that exception needs them, so there are none unless an item is renamed too.
pub type Originals { settings: Map<Path, Node> = Map() }

pub fn Originals.new(pair: Pair, renames: [Rename]) -> Originals {
  var originals = Originals {}
  if not renames.any(rename => rename.is_item()) { return originals }
  for rename in renames {
    if rename.is_item() or pair.is_plain_at(rename.from) { continue }
    originals.settings[rename.from] = pair.site.at(rename.from) else continue
  }

  originals
}

// The customized settings among `waiting`, apart from those that the conflict's `standard` shows as
// they are. That's what is `proposed` for `place`.
pub fn among(
  waiting: [Moving],
  place: [Step],
  proposed: Node?,
  originals: Originals,
) -> List<(Path, Node)> {
  keeps_item = waiting.any(moving => moving.rename.is_item() and moving.site is not none)
  var found = List<(Path, Node)>()
  for moving in waiting {
    Rename { from, to } = moving.rename
    shown = proposed?.at(to[place.size..])
    if keeps_item and originals.settings.get(from) is some(whole) and whole != shown {
      found.push((from, whole))
    } else if moving.site is some(own) and own != moving.base and own != shown {
      found.push((from, own))
    }
  }

  found
}
