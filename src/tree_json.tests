import ./samples { config }

test "a configuration is written with its settings sorted and its items in order" {
  written = `{"a":[{"id":"z","b":1.50,"c":null},{"id":"y"}],"b":{"id":7},"c":[2,{"x":1,"y":2}]}`
  source = `{"c":[2,{"y":2,"x":1}],"b":{"id":7},"a":[{"c":null,"b":1.50,"id":"\u007a"},{"id":"y"}]}`
  expect text(config(source)) == written
  expect config(source) == config(written)
}

test "the order of items matters" {
  expect config(`{"m":[{"id":"a"},{"id":"b"}]}`) != config(`{"m":[{"id":"b"},{"id":"a"}]}`)
}

fn refusal(source: Str) -> Text {
  _ = config(source) catch error.Error(e) { return e.public_message() }
  "accepted"
}

test refusal {
  `[]`                               => "config: must be an object"
  `{"m":[{"id":"a"},{"id":"a"}]}`    => "config.m[a]: two items have this id"
  `{"m":[{"id":"a"},{"label":"b"}]}` => "config.m: each item needs a string as its id"
  `{"m":[{"id":1}]}`                 => "config.m: each item needs a string as its id"
  `{"g":{"":1}}`                     => "config.g: names and ids must have 1 to 200 bytes"
}

test "settings may be 32 levels deep" {
  expect refusal(`{"a":`.repeat(32) + "1" + `}`.repeat(32)) == "accepted"
  expect refusal(`{"a":`.repeat(33) + "1" + `}`.repeat(33)).ends_with("over 32 levels deep")
}

test "a saved configuration reads back however deep renames have made it" {
  deep = `{"a":`.repeat(130) + "[[1]]" + `}`.repeat(130)
  expect text(read_saved(deep)) == deep and raw(read_saved(deep)).text() == deep
}

test "any JSON that's accepted reads back the same" (sample: json.Sample) {
  source = json.object().put("a", sample.tree()).finish()
  node = config(source) catch error.Error { status: 400, .. } { return }
  expect json.equals(text(node), source)
  expect config(text(node)) == node
}
