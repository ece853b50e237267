// A configuration, as a tree of settings and list items.
import ./paths { Path, Step }

pub type Children = Map<Step, Node>

pub type Node =
  | value(Text)                               // canonical JSON, which is only ever compared whole
  | group(Children)                           // settings, or an item's fields other than its id
  | list(items: Children, order: List<Step>)  // `order` has each key of `items` once

pub fn Node.child(self, step: Step) -> read Node? {
  match self {
    :value(_) => none
    :group(children) | :list(children, _) => children.get(step)
  }
}

pub fn Node.at(self, path: [Step]) -> read Node? {
  [step, ..] = path else return self
  (try @child(step)).at(path[1..])
}

// A list's items in their order, or a group's settings by name.
pub fn Node.steps(self) -> List<Step> {
  match self {
    :value(_) => []
    :group(settings) => settings.keys().sorted_by(step => step.label())
    :list(_, order) => order
  }
}
