test "a path names settings by dots and items by brackets" {
  expect parse("menus.main[home].label")
    == [:setting("menus"), :setting("main"), :item("home"), :setting("label")]
  expect parse(`a\.b[x\]]`) == [:setting("a.b"), :item("x]")]
}

test "a malformed path is refused" {
  expect parse(each("", ".", "a.", ".a", "a..b", "a[b", "a]", "a[]", "a[b]c", `a\`, `\a`)) is none
}

test "a path reads back as it was written" (steps: List<Step>) {
  path = steps.filter(step => not step.label().is_empty())
  if not path.is_empty() { expect parse(format(path)) == path }
}
