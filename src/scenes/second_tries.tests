// Trying a reversed wave again, where its standard renames a path and also uses the old one.
import server/scenarios
import ../main { with_server }
import ./office { conflicts_in, Office }
import ./requests { config_of, edit_body, reverse_wave }

// Site a has gone from `first` to `second` in a wave, and has then been edited into `edited`.
fn set_up_edited(first: Str, second: Str, renames: Str, edited: Str) -> Office {
  var office = Office(first, ["a"])
  office.submit(second, renames)
  office.roll_out(["a"])
  office.set_config("a", edited)
  office
}

// Commits site a with `keep_site` for any conflict, and returns its configuration.
fn Office.try_again(self) -> Text {
  @decide_all("keep_site")
  @roll_out(["a"])
  config_of(@ann, "a")
}

fn set_up_deleted_popup() -> Office {
  office = set_up_edited(
    `{"title":"T","popup":"Join us"}`,
    `{"title":"T","popup":{"text":"Join us","enabled":true}}`,
    `{"from":"popup","to":"popup.text"}`,
    `{"title":"T"}`,
  )
  expect office.go_back(1) == 0
  office
}

test "a deleted setting whose path is renamed and used again is asked about in a second wave"
    with scenarios {
  with_server(() => {
    office = set_up_deleted_popup()
    for wave in 2..=3 {
      expect office.content("a") == (`{"title":"T"}`, `["popup"]`)
      expect office.conflicts("a") == "setting_returns popup"
      _ = office.try_again()
      expect office.content("a") == (`{"title":"T"}`, `["popup"]`)
      office.set_config("a", `{"title":"U"}`)
      office.set_config("a", `{"title":"T"}`)
      expect office.go_back(wave) == 0
    }
  })
}

const with_old_blog = `{"menu":[{"id":"blog","url":"/b"}]}`
const with_news = `{"menu":[{"id":"news","url":"/b"}]}`
const with_new_blog = `{"menu":[{"id":"news","url":"/b"},{"id":"blog","url":"/new"}]}`
const blog_to_news = `{"from":"menu[blog]","to":"menu[news]"}`

test "a deleted item whose path is renamed and used again is asked about in a second wave"
    with scenarios {
  (edited, choice) = (each(`{"menu":[]}`, with_news), each("keep_site", "take_standard"))
  with_server(() => {
    office = set_up_edited(with_old_blog, with_new_blog, blog_to_news, edited)
    _ = office.go_back(1, choice)
    expect office.conflicts("a") == "item_returns menu[blog]"
    expect office.try_again() == edited
  })
}

test "a client who only deleted the renamed item gets the new one in each wave, unasked"
    with scenarios {
  title = each("", `,"title":"T"`)
  with_server(() => {
    var office = Office(with_old_blog, ["a"])
    office.set_config("a", `{"menu":[]}`)
    office.submit(with_new_blog, blog_to_news)
    office.roll_out(["a"])
    expected = `{"menu":[{"id":"blog","url":"/new"}]`
    expect config_of(office.ann, "a") == expected + `}`

    office.set_config("a", expected + title + `}`)
    expect office.go_back(1) == 0 and config_of(office.ann, "a") == `{"menu":[]` + title + `}`
    expect office.conflicts("a") == "" and office.try_again() == expected + title + `}`
  })
}

test "a deleted group isn't back as an empty one, if it had replaced another setting"
    with scenarios {
  with_server(() => {
    var office = Office(`{"g":1,"h":{"a":2}}`, ["a"])
    office.submit(`{"g":1,"h":{"old":{"a":2}}}`, `{"from":"h","to":"h.old"}`)
    office.submit(`{"g":{"old":{"a":2}}}`, `{"from":"h","to":"g"}`)
    office.roll_out(["a"])
    office.set_config("a", `{}`)
    _ = office.go_back(1)
    expect office.try_again() == `{}`
  })
}

test "an item that's stranded between two skipped versions doesn't take a deleted one's path"
    with scenarios {
  with_server(() => {
    var office = Office(`{"f":[],"m":[{"id":"a"}]}`, ["a"])
    office.submit(`{"f":[{"id":"b"}],"m":[]}`, `{"from":"m[a]","to":"f[b]"}`)
    office.submit(`{"f":[{"id":"c"}],"m":[]}`, `{"from":"f[b]","to":"f[c]"}`)
    office.roll_out(["a"])
    edited = `{"f":[{"id":"b","own":1}]}`
    office.set_config("a", edited)
    expect office.go_back(1) == 1 and config_of(office.ann, "a") == edited
    expect office.conflicts("a") == "rename_blocked f[b], rename_blocked f[c]"
    expect office.try_again() == edited
  })
}

test "a deletion at a reused path holds for a replacement standard, unless the site forgets it"
    with scenarios {
  (forgets, asked) = each((false, "setting_returns popup"), (true, ""))
  with_server(() => {
    var office = set_up_deleted_popup()
    expect office.eve.delete("/standards/2").status() == 204
    office.version = 1
    office.submit(`{"title":"T","popup":{"body":"Join us"}}`, `{"from":"popup","to":"popup.body"}`)
    body = edit_body(4, `{"title":"T"},"forget_deleted":` + "{forgets}")
    expect office.ann.put("/sites/a/config", body).status() == 200
    expect office.conflicts("a") == asked
  })
}

fn set_up_phone(edited: Str) -> Office {
  renames = `{"from":"phone","to":"fax"}`
  set_up_edited(`{"phone":"111"}`, `{"fax":"111","phone":"222"}`, renames, edited)
}

test "an edit that a reversal keeps isn't moved to another setting by the next wave"
    with scenarios {
  with_server(() => {
    office = set_up_phone(`{"fax":"111","phone":"999"}`)
    expect office.go_back(1) == 1 and config_of(office.ann, "a") == `{"phone":"999"}`
    expect office.try_again() == `{"fax":"111","phone":"999"}`

    // That holds for a third wave too, and the fax is no longer taken for the phone.
    office.set_config("a", `{"fax":"555","phone":"999"}`)
    _ = office.go_back(2)
    expect office.try_again() == `{"fax":"555","phone":"999"}`
  })
}

test "the next wave doesn't move a kept edit of a group, an item, a field or an own setting"
    with scenarios {
  (first, second, renames, edited) = each(
    (
      `{"ads":{"top":true}}`,
      `{"ads":{"slots":{"top":true},"tracking":true}}`,
      `{"from":"ads","to":"ads.slots"}`,
      `{"ads":{"slots":{"top":true},"tracking":false}}`,
    ),
    (with_old_blog, with_new_blog, blog_to_news, with_new_blog.replace("/new", "/mine")),
    (
      with_old_blog,
      `{"menu":[{"id":"blog","href":"/b","url":"/new"}]}`,
      `{"in":"menu","from":"url","to":"href"}`,
      `{"menu":[{"id":"blog","href":"/b","url":"/mine"}]}`,
    ),
    (`{"a":1}`, `{"b":1}`, `{"from":"a","to":"b"}`, `{"a":2,"b":1}`),
    // The client's value happens to be the one that the old setting had.
    (`{"a":1}`, `{"a":2,"b":1}`, `{"from":"a","to":"b"}`, `{"a":1,"b":1,"own":0}`),
  )
  with_server(() => {
    office = set_up_edited(first, second, renames, edited)
    expect office.go_back(1) == 1 and office.try_again() == edited
  })
}

test "an edit of a kept place, between a reversal and the next wave, stays at that place"
    with scenarios {
  (edited, forgets) = (each(`{"phone":"777"}`, `{}`), each(false, true))
  with_server(() => {
    office = set_up_phone(`{"fax":"111","phone":"999"}`)
    _ = office.go_back(1)
    body = edit_body(4, edited + `,"forget_deleted":` + "{forgets}")
    expect office.ann.put("/sites/a/config", body).status() == 200
    expect office.try_again()
      == edited.replace(`{"`, `{"fax":"111","`).replace("\{}", `{"fax":"111"}`)
  })
}

test "the next wave renames no field of an item that a reversal kept from going back"
    with scenarios {
  start_with = each(`"id":"e","v":1`, `"id":"e"`)
  with_server(() => {
    var office = Office(`{"f":[{"id":"e","v":1}],"g":[]}`, ["a"])
    office.set_config("a", `{"f":[{` + start_with + `}],"g":[]}`)
    office.submit(
      `{"f":[{"id":"e","x":0}],"g":[{"id":"b","u":1,"v":2}]}`,
      `{"from":"f[e]","to":"g[b]"},{"in":"f","from":"v","to":"u"}`,
    )
    office.roll_out(["a"])
    edited = `{"f":[{"id":"e","x":9}],"g":[{"id":"b","v":3}]}`
    office.set_config("a", edited)
    _ = office.go_back(1)
    expect office.try_again() == edited
  })
}

test "a kept edit stays if its wave skipped a version, and the site then takes each"
    with scenarios {
  with_server(() => {
    var office = Office(`{"tel":"111"}`, ["a"])
    office.submit(`{"phone":"111"}`, `{"from":"tel","to":"phone"}`)
    office.submit(`{"fax":"111","phone":"222"}`, `{"from":"phone","to":"fax"}`)
    office.roll_out(["a"])
    office.set_config("a", `{"fax":"111","phone":"999"}`)
    _ = office.go_back(1)
    expect office.for_version(2).try_again() == `{"phone":"999"}`
    expect office.try_again() == `{"fax":"111","phone":"999"}`
  })
}

test "an edit of a renamed setting goes back and forward again, unasked" with scenarios {
  with_server(() => {
    office = set_up_phone(`{"fax":"555","phone":"222"}`)
    expect office.go_back(1) == 0 and config_of(office.ann, "a") == `{"phone":"555"}`
    expect office.conflicts("a") == "" and office.try_again() == `{"fax":"555","phone":"222"}`
  })
}

test "a client who deleted just the new setting at a reused path is asked, both back and forward"
    with scenarios {
  (choice, reversed, retried) =
    each(("take_standard", `{"phone":"111"}`, `{"fax":"111"}`), ("keep_site", `{}`, `{}`))
  with_server(() => {
    office = set_up_phone(`{"fax":"111"}`)
    expect conflicts_in(reverse_wave(office.eve, 1)) == "rename_blocked phone"
    expect office.go_back(1, choice) == 1 and config_of(office.ann, "a") == reversed
    expect office.conflicts("a") == "setting_returns phone"
    expect office.try_again() == retried
  })
}

test "a site with a kept place becomes the new standard, once it has no customizations"
    with scenarios {
  with_server(() => {
    office = set_up_phone(`{"fax":"111","phone":"999"}`)
    expect office.go_back(1) == 1 and config_of(office.ann, "a") == `{"phone":"999"}`
    office.set_config("a", `{"phone":"111"}`)
    expect office.ann.get("/sites/a").json_at("customizations") == "[]"
    expect office.conflicts("a") == "" and office.try_again() == `{"fax":"111","phone":"222"}`
  })
}
