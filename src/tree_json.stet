// Reads and writes configurations as JSON.
import error
import json { RawJson }
import ./paths { Path, Step }
import ./tree { Children, Node }

const max_levels = 32
const max_label_bytes = 200

// Fails with 400, naming the path at fault.
pub fn read_config(source: json.Tree) -> Node {
  if source is not :object(_) { fail invalid([], "must be an object") }
  var path = Path()
  read_node(source, edit path, max_levels)
}

// Reads back what `text` wrote. That may be deeper than a caller may send, since a rename can move
// a client's own settings further down.
pub fn read_saved(saved: Str) -> Node {
  var path = Path()
  options = json.Options { max_depth: Int.max_value() }
  read_node(json.parse_with(saved, options).tree(), edit path, Int.max_value()) catch _ {
    panic("a saved configuration reads back")
  }
}

fn read_node(source: json.Tree, edit path: Path, levels: Int) -> Node {
  match source {
    :object(fields) => {
      is_item = path.last() is some(:item(_))
      var settings = Children()
      for at, name in fields.names {
        if is_item and name == "id" { continue }
        settings[:setting(name)] = read_child(fields.values[at], :setting(name), edit path, levels)
      }

      :group(settings)
    }
    :list(sources) if sources.is_empty() or sources.any(item => item.get("id") is not none) => {
      read_list(sources, edit path, levels)
    }
    else => {
      var text = ""
      source.root().write_sorted_json(edit text)
      :value(text)
    }
  }
}

// A list that's only partly identified is refused. Treating it as one value would hide which of its
// items a client has deleted.
fn read_list(sources: [json.Tree], edit path: Path, levels: Int) -> Node {
  var items = Children(), order = List<Step>()
  for source in sources {
    id = source.at("id").as_text() else fail invalid(path, "each item needs a string as its id")
    step = Step.item(id)
    if items.has(step) { fail invalid(path + [step], "two items have this id") }
    items[step] = read_child(source, step, edit path, levels)
    order.push(step)
  }

  :list(items, order)
}

fn read_child(source: json.Tree, step: Step, edit path: Path, levels: Int) -> Node {
  if path.size >= levels { fail invalid(path, "is nested over {levels} levels deep") }

  if not 1 <= step.label().size <= max_label_bytes {
    fail invalid(path, "names and ids must have 1 to {max_label_bytes} bytes")
  }

  path.push(step)
  child = read_node(source, edit path, levels)
  _ = path.pop()
  child
}

fn invalid(path: [Step], take reason: error.Sentence) -> error.Error {
  field = paths.format([Step.setting("config")] + path)
  error.with_field(error.bad_request(reason, code: "bad_config"), field)
}

// Equal nodes get the same text. `path` is where the node is, which gives an item its id.
pub fn text(node: Node, path: [Step] = []) -> Text {
  var out = ""
  write(node, path.last(), edit out)
  out
}

// The same, for a field of a reply.
pub fn raw(node: Node, path: [Step] = []) -> RawJson {
  RawJson.read_json(text(node, path)) else panic("a node is always written as JSON")
}

// A list's order as a value, for showing it to people.
pub fn ids(order: [Step]) -> Node { :value(json.encode(order.map(step => "{step.label()}"))) }

fn write(node: Node, reached_by: Step?, edit out: Text) {
  if node is :value(value) { return out.add(value) }

  is_group = node is :group(_)
  out.add(if is_group { `{` } else { "[" })
  var separator = ""
  if reached_by is some(:item(id)) {
    out.add(`"id":` + json.quote(id))
    separator = ","
  }

  for step in node.steps() {
    out.add(separator)
    separator = ","
    if is_group { out.add("{json.quote(step.label())}:") }
    write(node.child(step) else panic("a list's order only names its items"), step, edit out)
  }

  out.add(if is_group { `}` } else { "]" })
}
