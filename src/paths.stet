// Paths to the parts of a configuration, and how they're written, as in `menus.main[home].label`.

// One step down: to a group's setting by its name, or to a list's item by its id.
pub type Step = setting(Text) | item(Text)

pub type Path = List<Step>

pub fn is_item(path: [Step]) -> Bool { path.last() is some(:item(_)) }

pub fn Step.label(self) -> Str {
  match self {
    :setting(name) | :item(name) => name
  }
}

// In a name or an id, each of these is written with a backslash before it.
fn is_reserved(char: Char) -> Bool { char is '.' | '[' | ']' | '\\' }

pub fn format(path: [Step]) -> Text {
  var text = ""
  for at, step in path {
    if step is :item(_) { text.push('[') } else if at > 0 { text.push('.') }
    for char in step.label().chars {
      if is_reserved(char) { text.push('\\') }
      text.push_char(char)
    }

    if step is :item(_) { text.push(']') }
  }

  text
}

// Returns none unless `text` is exactly what `format` writes for a path with no empty names.
pub fn parse(text: Str) -> Path? {
  var path = Path(), label = "", is_escaped = false
  for char in "{text}.".chars {
    if is_escaped or not is_reserved(char) {
      label.push_char(char)
      is_escaped = false
    } else if char == '\\' {
      is_escaped = true
    } else if not label.is_empty() {
      name = replace(edit label, "")
      path.push(if char == ']' { :item(name) } else { :setting(name) })
    }
  }

  if not path.is_empty() and format(path) == text { path } else { none }
}

// The shortest start of `path` that `is_wanted`, which may be all of it.
pub fn first_around(path: [Step], is_wanted: fn([Step]) -> Bool) -> Path? {
  claim if result is some(start) { start.size > 0 and start.is_prefix_of(path) }

  for size in 1..=path.size {
    if is_wanted(path[..size]) { return path[..size] }
  }

  none
}

pub fn is_within(path: [Step], places: Set<Path>) -> Bool {
  claim if result {
    any place: Path { places.has(place) and place.is_prefix_of(path) }
  }

  claim every place in places {
    if place.size > 0 and place.is_prefix_of(path) { result }
  }

  first_around(path, place => places.has(place)) is not none
}
