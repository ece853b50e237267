// Helpers that the tests share.
import json
import ./conflicts { Choice, Decisions, Raised }
import ./paths { Path }
import ./renames { Rename, Renaming }
import ./tree { Node }
import ./tree_json

pub fn config(source: Str) -> Node { tree_json.read_config(json.parse(source).tree()) }

// A configuration with one list, `m`. "a b=2" is an item a, and an item b whose `n` is 2.
pub fn menu(items: Str) -> Text {
  written = items.words().map(word => {
    (id, n) = word.cut('=')
    `{"id":` + json.quote(id) + (n.map(value => `,"n":` + value) else "") + `}`
  })

  `{"m":[` + written.join(",") + `]}`
}

// Each conflict's kind and path, as in "both_changed m[a].n".
pub fn summary(raised: [Raised]) -> Text {
  raised.map(one => "{one.conflict.kind} {paths.format(one.conflict.path)}").join(", ")
}

pub fn decide_all(raised: [Raised], choice: Choice) -> Decisions {
  Map.of(raised, one => (one.id, choice))
}

// Renames, written as in "a>b g.x>y".
pub fn renamed(written: Str) -> Renaming {
  all = written.words().map(word => {
    (from, to) = word.cut('>')
    Rename { from: path(from), to: path(to else panic("a rename has a >")) }
  })

  Renaming { paths: all }
}

pub fn path(text: Str) -> Path { paths.parse(text) else panic("the path is well formed") }
