import ./samples { path, renamed }

test "a path follows the innermost rename around it" {
  expect renamed("g>h g.a>b").follow([path("g.a[i]"), path("g.c"), path("ga")])
    == [path("b[i]"), path("h.c"), path("ga")]
}
