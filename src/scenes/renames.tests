// Renames of items, and of a field of every item.
import server/scenarios
import ../main { with_server }
import ./office { Office, with_versions }
import ./requests { config_of, customize, preview, restart, reverse_wave, submit }

const with_careers =
  `{"footer":[{"id":"legal"}],"main":[{"id":"home"},{"id":"careers","label":"Careers","url":"/c"}]}`

const with_jobs =
  `{"footer":[{"id":"legal"},{"id":"jobs","label":"Careers","url":"/jobs"}],"main":[{"id":"home"}]}`

fn set_up_careers() -> Office {
  with_versions(with_careers, with_jobs, `{"from":"main[careers]","to":"footer[jobs]"}`)
}

test "an item moves to another list with the client's changes, and back" with scenarios {
  with_server(() => {
    office = set_up_careers()
    office.add("plain", with_careers)
    office.add("p", with_careers.replace("Careers", "Join us"))
    office.add("q", with_careers.replace("/c", "/work"))
    expect office.committed("p").json_at("config") == with_jobs.replace("Careers", "Join us")
    expect office.committed("plain").json_at("config") == with_jobs

    expect office.conflicts("q") == "both_changed footer[jobs].url"
    seen = preview(office.ann, "q")
    expect ["base", "site", "standard"].map(side => seen.text_at("conflicts.0.{side}"))
      == ["/c", "/work", "/jobs"]

    customize(office.ann, "p", "Join us", "Hiring")
    expect reverse_wave(office.eve, 1).status() == 200
    expect config_of(office.ann, "p") == with_careers.replace("Careers", "Hiring")
  })
}

test "an item that the client moved, or whose new list they deleted, waits for a decision"
    with scenarios {
  with_server(() => {
    office = set_up_careers()
    reordered = with_careers.replace(`{"id":"home"},`, "").replace(`"/c"}`, `"/c"},{"id":"home"}`)
    office.add("r", reordered)
    expect office.conflicts("r") == "rename_blocked footer[jobs]"
    expect preview(office.ann, "r").json_at("conflicts.0.renamed_from") == `["main[careers]"]`
    expect office.decide_first("r", "take_standard") == with_jobs
    expect office.decide_first("r", "keep_site") == reordered
    expect office.committed("r").json_at("deleted_items") == `["footer[jobs]"]`

    no_footer = with_careers.replace(`"footer":[{"id":"legal"}],`, "")
    office.add("s", no_footer)
    expect office.conflicts("s") == "rename_blocked footer"
    expect office.decide_first("s", "keep_site") == no_footer
  })
}

test "a client who has already moved a renamed item isn't asked about it" with scenarios {
  with_server(() => {
    office = set_up_careers()
    moved = `{"footer":[{"id":"jobs","label":"Join us","url":"/c"},{"id":"legal"}],"main":[{"id":"home"}]}`
    office.add("t", moved)
    expect office.conflicts("t") == ""
    site = office.committed("t")
    expect site.json_at("config") == moved.replace("/c", "/jobs")
      and site.json_at("deleted_items") == "[]"

    customize(office.ann, "t", "Join us", "Hiring")
    restart()
    expect reverse_wave(office.eve, 1).status() == 200
    expect config_of(office.ann, "t") == moved.replace("Join us", "Hiring")
  })
}

const with_blog = `{"m":[{"id":"home"},{"id":"blog","label":"Blog"},{"id":"contact"}]}`

fn set_up_blog() -> Office {
  with_versions(with_blog, with_blog.replace("blog", "news"), `{"from":"m[blog]","to":"m[news]"}`)
}

test "an item with a new id keeps its place, or stays deleted" with scenarios {
  with_server(() => {
    var office = set_up_blog()
    blog_first = `{"m":[{"id":"blog","label":"Blog"},{"id":"home"},{"id":"contact"}]}`
    no_blog = `{"m":[{"id":"home"},{"id":"contact"}]}`
    office.add("first", blog_first)
    office.add("gone", no_blog)
    expect office.conflicts("first") == "" and office.conflicts("gone") == ""
    site = office.committed("gone")
    expect site.json_at("config") == no_blog and site.json_at("deleted_items") == `["m[news]"]`
    expect office.committed("first").json_at("config") == blog_first.replace("blog", "news")

    third = with_blog.replace("blog", "news").replace("Blog", "News")
    office.submit(third)
    expect office.conflicts("gone") == "client_deleted m[news]"
    expect reverse_wave(office.eve, 1).status() == 200
    expect office.ann.get("/sites/gone").json_at("deleted_items") == `["m[blog]"]`
    expect office.conflicts("gone") == "client_deleted m[news]"
  })
}

test "a client's own item with a renamed one's new id blocks the rename" with scenarios {
  with_server(() => {
    office = set_up_blog()
    journal = with_blog.replace("Blog", "Journal")
    both = journal.replace("}]", `},{"id":"news","label":"Press"}]`)
    office.add("both", both)
    expect office.conflicts("both") == "rename_blocked m[news]"
    expect office.decide_first("both", "keep_site") == both
    expect office.decide_first("both", "take_standard") == journal.replace("blog", "news")
  })
}

const with_urls = `{"menus":{"main":[{"id":"home","url":"/"}]},"social":[{"id":"x","url":"/x"}]}`
const with_hrefs = `{"menus":{"main":[{"id":"home","href":"/"}]},"social":[{"id":"x","url":"/x"}]}`
const url_to_href = `{"in":"menus","from":"url","to":"href"}`

// `config` with more items after home.
fn with_items(config: Str, items: Str) -> Text { config.replace(`"/"}]`, `"/"},` + items + "]") }

test "a field is renamed in a client's own items and lists, and back in later ones" with scenarios {
  with_server(() => {
    office = with_versions(with_urls, with_hrefs, url_to_href)
    shop = `{"id":"shop","sub":[{"id":"sale","url":"/sale"}],"url":"/s"},{"id":"ext","href":"/e"}`
    own = with_items(with_urls, shop + `],"side":[{"id":"faq","url":"/f"}`)
    office.add("a", own)
    expect office.conflicts("a") == ""
    expect office.committed("a").json_at("config") == with_items(
      with_hrefs,
      `{"id":"shop","href":"/s","sub":[{"id":"sale","href":"/sale"}]},{"id":"ext","href":"/e"}],`
        + `"side":[{"id":"faq","href":"/f"}`,
    )

    customize(office.ann, "a", `"/s"`, `"/shop"`)
    customize(office.ann, "a", `"/e"}`, `"/e"},{"id":"new","href":"/n"}`)
    restart()
    expect reverse_wave(office.eve, 1).status() == 200
    expect config_of(office.ann, "a")
      == own.replace(`"/s"`, `"/shop"`).replace(`"/e"}`, `"/e"},{"id":"new","url":"/n"}`)
  })
}

test "a deleted field stays deleted, and a client's own field blocks the rename" with scenarios {
  with_server(() => {
    office = with_versions(with_urls, with_hrefs, url_to_href)
    office.add("b", with_urls.replace(`,"url":"/"`, ""))
    expect office.conflicts("b") == ""
    expect office.committed("b").json_at("deleted_settings") == `["menus.main[home].href"]`

    office.add("c", with_items(with_urls, `{"id":"shop","url":"/s","href":"/t"}`))
    expect office.conflicts("c") == "rename_blocked menus.main[shop].href"
    expect office.decide_first("c", "keep_site")
      == with_items(with_hrefs, `{"id":"shop","href":"/t"}`)
    expect office.decide_first("c", "take_standard")
      == with_items(with_hrefs, `{"id":"shop","href":"/s"}`)
  })
}

test "a site that skips a version follows renames of items and fields, which read back as sent"
    with scenarios {
  with_server(() => {
    var office = with_versions(with_urls, with_hrefs, url_to_href)
    third = `{"menus":{"main":[]},"social":[{"id":"x","url":"/x"},{"id":"start","link":"/"}]}`
    both = [
      `{"from":"menus.main[home]","to":"social[start]"}`,
      `{"in":"menus","from":"href","to":"link"}`,
    ]
    renames = each(both.join(","), both.reversed().join(","))
    office.submit(third, renames)
    office.add("d", with_urls.replace(`"/"}`, `"/d"},{"id":"shop","url":"/s"}`))
    restart()
    expect office.ann.get("/standards/3").json_at("renames") == "[{renames}]"
    expect office.conflicts("d") == ""
    expect office.committed("d").json_at("config")
      == third.replace(`"/"`, `"/d"`).replace("[]", `[{"id":"shop","link":"/s"}]`)
  })
}

test "a standard with a bad rename of an item or a field isn't stored" with scenarios {
  with_server(() => {
    eve = Office(with_urls).eve
    refused: List<(Text, Text)> = [
      (`{"from":"menus.main[home]","to":"menus.main[home].href"}`, "renames[0].to"),
      (`{"from":"menus.main[shop]","to":"menus.main[home]"}`, "renames[0].from"),
      (url_to_href.replace("url", "link"), "renames[0].from"),
      (url_to_href.replace("href", "herf"), "renames[0].to"),
      (url_to_href.replace("url", "id"), "renames[0].from"),
      (url_to_href.replace("menus", "social"), "renames[0].to"),
      (url_to_href + "," + url_to_href.replace("menus", "menus.main"), "renames[1].from"),
    ]

    for (renames, field) in refused {
      reply = submit(eve, 1, with_hrefs, renames)
      expect reply.status() == 400 and reply.text_at("error") == "bad_rename"
      expect reply.text_at("field") == field
    }

    expect eve.get("/standards").int_at("standards.size") == 1
  })
}
