import ./samples { config, menu }

fn listed(before: Str, after: Str) -> List<Text> {
  between(config(before), config(after)).map(found => json.encode(found))
}

test "each difference is reported where it is" {
  expect listed(menu("a b=1"), menu("a b=1")) == []
  expect listed(menu("a b=1 c"), menu("b=null x a")) == [
    `{"path":"m","kind":"reordered","from":["a","b"],"to":["b","a"]}`,
    `{"path":"m[c]","kind":"removed","from":{"id":"c"}}`,
    `{"path":"m[b].n","kind":"changed","from":1,"to":null}`,
    `{"path":"m[x]","kind":"added","to":{"id":"x"}}`,
  ]
}
