// What someone chose in an outcome's conflicts. The drawn tests ask this when something is lost or
// is back, since only a decision may do that.
import ../conflicts { Conflict, Raised }
import ../paths { Path, Step }
import ../samples { all_paths, holds_value }
import ../tree { Node }
import ../upgrades { Outcome }

pub fn chosen_side(one: Raised) -> Node? {
  if one.takes_standard() { one.conflict.standard } else { one.conflict.site }
}

// Someone chose a side of a conflict that had something at one of these `names`.
pub fn chose_path(outcome: Outcome, names: [Path]) -> Bool {
  outcome.raised.any(one => {
    (around, chosen) = (one.conflict.path, chosen_side(one))
    names.any(name => name.starts_with(around) and chosen?.at(name[around.size..]) is not none)
  })
}

pub fn ids_in(node: Node) -> List<Step> {
  all_paths(node).filter_map(place => place.last()).filter(step => step is :item(_))
}

// Someone chose the standard's side of a conflict, and that had an item with this id.
pub fn took_item(outcome: Outcome, id: Step) -> Bool {
  outcome.raised.any(one => {
    Conflict { path: place, standard, .. } = one.conflict
    one.takes_standard() and standard is some(node) and (place.last() == id or ids_in(node).has(id))
  })
}

// Someone chose the standard's side of a conflict, and that had `value`.
pub fn took_value(outcome: Outcome, value: Str) -> Bool {
  outcome.raised.any(one => one.takes_standard() and holds_value(one.conflict.standard, value))
}

// Someone chose against the site's side of a conflict that had `value`, or against a rename of
// something around one of its setting's `names`.
pub fn gave_up_setting(outcome: Outcome, value: Str, names: [Path]) -> Bool {
  outcome.raised.any(one => {
    if one.takes_standard() { return holds_value(one.conflict.site, value) }
    one.conflict.renamed_from.any(from => names.any(name => name.starts_with(from)))
  })
}

// Someone chose against a side of a conflict that showed `value`. `keep_site` only drops the
// settings that move, so that's no excuse for a renamed item.
pub fn gave_up_shown_value(outcome: Outcome, value: Str) -> Bool {
  outcome.raised.any(one => {
    if one.takes_standard() { return holds_value(one.conflict.site, value) }
    one.conflict.renamed_from.any(from => not paths.is_item(from))
      and (holds_value(one.conflict.standard, value)
        or one.conflict.altered.any(((_, node)) => holds_value(node, value)))
  })
}
