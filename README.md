# Client Site Template Rollout

A web consultancy builds each client's site from one standard configuration of settings and menus,
and the client then customizes it. This HTTP service brings all of those sites up to a new standard
without losing what the clients did. A customization follows its setting when that's renamed, and
what a client deleted doesn't come back unless someone decides that it should.

## How a rollout works

There are two kinds of people. **Engineers** submit standards, add people and sites, and can edit any
site on a client's behalf. **Leads** look after their own clients' sites, and see no others. Every site
has one lead, who can't be an engineer.

1. An engineer submits a new **standard**, and says which settings and items it renames. Each standard
   gets the next version number. Bringing the sites to that version is its **rollout**.
2. The service **merges** each site. It compares the standard that the site started from, the site as
   it is now and the new standard, and keeps the changes of both sides. A site that's several versions
   behind may skip straight to the new one, and follows the renames of each.
3. A **conflict** is a place where the merge can't keep both, as when the client made a color red and
   the standard makes it navy. An engineer decides it as `keep_site` or `take_standard`. Sites with an
   identical conflict are grouped, so it's decided once. That decision holds for any site that has the
   conflict in this rollout, now or later, and even after a reversal.
4. Each lead previews their site's result, and **approves** exactly that. The approval lapses if the
   site is edited or reassigned, if its result changes, or if its lead is disabled.
5. An engineer commits a **wave**, which is a batch of approved sites. Either all of them move to the
   new standard, or none does. No merge changes a site before that.
6. If the wave was a mistake, an engineer **reverses** it. Each of its sites gets back what it had, plus
   any edits made since. If one of those conflicts with going back, the reversal waits for an engineer's
   decision. A site's waves are reversed from the last to the first. A reversal needs no approval, but
   its sites have to be approved again before another wave.

## Running a rollout

Build the server, which takes a few minutes, and start it:

    stet build
    ENGINEER_NAME=eve ENGINEER_PASSWORD='a long password' tmp/main

That adds the first engineer. The server listens on 127.0.0.1:8080 and keeps its data in data/, unless
you set `HOST`, `PORT` or `DATA`. Run the following in another shell, on a server that has no data yet.
It needs curl 7.82 or later. Each line that starts with `#>` is what comes back, with `…` for a part
that's left out.

```sh
api() { curl -s -X "$2" "127.0.0.1:8080$3" -H "Authorization: Bearer $1" ${4:+--json} ${4:+"$4"}; echo; }
field() { sed "s/.*\"$1\":\"\([^\"]*\)\".*/\1/"; }

# Eve logs in and adds a lead, Ann, who logs in too.
eve=$(api "" POST /login '{"name":"eve","password":"a long password"}' | field token)
lead=$(api $eve POST /members '{"name":"ann","password":"another password","role":"lead"}' | field id)
ann=$(api "" POST /login '{"name":"ann","password":"another password"}' | field token)

# Eve submits the first standard, and adds a site. Its client changes the color and deletes the blog.
api $eve POST /standards '{"config":{"color":"blue","menu":[{"id":"home"},{"id":"blog"}]}}'
#> {"version":1,…}
api $eve POST /sites '{"name":"acme","lead":"'$lead'","version":1}'
#> {"name":"acme","lead":"…","version":1,"revision":1}
api $ann PUT /sites/acme/config '{"revision":1,"config":{"color":"red","menu":[{"id":"home"}]}}'
#> {"name":"acme","lead":"…","version":1,"revision":2}

# The next standard renames the color, changes it, and adds an item to the menu.
api $eve POST /standards '{"follows":1,"renames":[{"from":"color","to":"brand.color"}],
  "config":{"brand":{"color":"navy"},"menu":[{"id":"home"},{"id":"blog"},{"id":"help"}]}}'
#> {"version":2,…}

# Both sides changed the color, so that's a conflict. Eve keeps the client's, and gets an empty 204.
api $eve GET /rollouts/2/conflicts
#> {"conflicts":[{"id":"…","path":"brand.color","kind":"both_changed","base":"blue","site":"red","standard":"navy","sites":["acme"]}]}
conflict=$(api $eve GET /rollouts/2/conflicts | field id)
api $eve POST /rollouts/2/decisions '{"decisions":{"'$conflict'":"keep_site"}}'

# Ann previews the result, and approves it by its fingerprint. That's an empty 204 too.
api $ann GET /rollouts/2/sites/acme
#> {"status":"needs_approval","fingerprint":"…",…,"config":{"brand":{"color":"red"},"menu":[{"id":"home"},{"id":"help"}]}}
seen=$(api $ann GET /rollouts/2/sites/acme | field fingerprint)
api $ann PUT /rollouts/2/sites/acme/approval '{"fingerprint":"'$seen'"}'

# Eve commits the site in a wave. It's red under the new name, has the new item, and still has no blog.
api $eve POST /rollouts/2/waves '{"sites":["acme"]}'
#> {"wave":1,"version":2,…,"sites":[{"name":"acme","from_version":1,"approved_by":"…"}]}
api $ann GET /sites/acme
#> {…"version":2,"revision":3,"config":{"brand":{"color":"red"},"menu":[{"id":"home"},{"id":"help"}]},…,"deleted_items":["menu[blog]"],"deleted_settings":[]}

# Eve reverses the wave, and the site is as it was.
api $eve POST /waves/1/reversal '{}'
#> {"wave":1,"version":2,…,"reversal":{…,"decisions":{}}}
api $ann GET /sites/acme
#> {…"version":1,"revision":4,"config":{"color":"red","menu":[{"id":"home"}]},…}
```

## Configurations and paths

A configuration is a JSON object. A **setting** is any name in an object, whether it holds a value, a
group of settings or a whole list, and that includes an item's fields. A **list** is an array of objects
that each have their own string `id`. Those are its **items**, and the merge matches them by that id. An
array in which nothing has an `id` is one value. Any other array is refused, as is one that has numbers
for ids or has an id twice.

A setting is known by its whole **path**, such as `menus.main[home].label`. Put a backslash before any
`.`, `[`, `]` or `\` in a name or an id, and remember that JSON doubles each backslash.

## Renames

A standard's `renames` all happen at once, so `from` is always in the previous standard and `to` is in
the new one. There are three forms.

- **`{"from":"color","to":"brand.color"}` renames one setting,** with all that's inside it. If that's
  one item's field, no other item is affected.
- **`{"from":"main[careers]","to":"footer[jobs]"}` changes an item's id, its list or both.** Within one
  list the item keeps its place, and in another it's placed as a new item is. A deleted item stays
  deleted. If the client has made the move already, theirs is merged as the same item, where they put it.
- **`{"in":"menus","from":"url","to":"href"}` renames a field of every item** at any depth in a group or
  a list of the previous standard, including the client's own items. Here `from` and `to` are plain
  names, with no backslashes. A rename of one item's field wins over this. A reversal takes it back in
  items that were added later too, but leaves a field that was already called `href`.

A standard is refused with 400 `bad_rename` if a path isn't in its standard, if an item is renamed to a
setting or the reverse, or if two renames are from one path or to one. It's also refused if a field's
rename uses `id` or one name twice, leads to the new standard in no item, or shares a `from` or a `to`
with another that overlaps it.

## Conflicts

A conflict shows what three sides have at its path: the site's starting version (`base`), the `site` and
the new `standard`. Two conflicts are identical if they have the same path and kind, and show the same.

| Kind | What happened |
|-|-|
| `both_changed`, `both_added` | The client and the standard gave it different values. |
| `client_deleted` | The client deleted it, and the standard changed it. |
| `standard_removed` | The client changed or moved it, and the standard removed it. |
| `both_reordered` | The client and the standard put a list in different orders. |
| `item_returns` | The merge would add an item, and the client once deleted one with that id. That counts in any list, so unrelated items that share an id are asked about too. |
| `setting_returns` | The merge would bring back a setting that the client once deleted, and no conflict at or around it shows that. `keep_site` leaves out all that `standard` shows, including any settings in `renamed_from` that moved there. |
| `rename_blocked` | Something that the client did is in a rename's way. See below. |

### A blocked rename

Say that the standard renames `color` to `brand.color`, and a client has their own `"brand":"Acme"`. The
color can't move without replacing that, so there's a `rename_blocked` at `brand`. Its `renamed_from`
lists what was to move, which here is `color`.

- `take_standard` makes the move, with the client's values. The conflict's `standard` shows the result,
  and "Acme" is gone.
- `keep_site` keeps "Acme", and **drops the settings that were to move,** so the site has no color. It
  doesn't drop an item, which stays in its old list as the client's own.

If `standard` doesn't show all that the client had in one of those settings, as when one moves into
another, then `altered` shows that setting as they had it.

A rename is blocked in these cases:
- The client customized the place that it leads to.
- It leads into a new item, and the client once deleted an item with that id.
- It renames an item, and the client deleted one with the new id or at the new path.
- It takes an item to another list, and the client had moved that item within the old one.

**If a client has already made a setting's rename themselves, answer `keep_site`.** That's a
`rename_blocked` with no `standard`. They deleted the old setting, so `take_standard` moves that
deletion to the new name, and the setting is gone.

### Settings that belong to the clients

A standard may list the settings and items that belong to the clients, as in
`"client_owned":["brand.color"]`. A path that isn't in the new standard gets 400 `bad_path`.

In that version's rollout, a conflict at or inside one of those paths is **settled** as `keep_site`. It's
listed with that `choice` and no `decided_by`, and it isn't open, but an engineer can still decide it
either way. A conflict at something that only contains such a path isn't settled. The next standard
doesn't inherit the list, and a reversal doesn't use it.

Settling isn't a decision, so a conflict stays open if `keep_site` would do any of these:
- It would drop a value, an addition or an order of the client's that the kept place doesn't have too.
- It would drop an item that one of the wave's versions renames.
- It would take away what a decision on another conflict chose, on either side and in any of the wave's
  versions, or stop a rename that a decision chose to make.
- It would keep a setting that a rename has put where the client deleted one.

## Trying a reversed wave again

A version can rename a path and also use the old one, as when `phone` becomes `fax` and there's a new
`phone`. The version before it has just one name for the two, so a reversed site remembers which it has.
- If the client deleted the new `phone`, the next wave asks before that's back.
- If the reversal kept their new `phone`, that rename isn't made in that site. `phone` stays where it
  is, and `fax` arrives from the standard as a new setting. Items and their fields go the same way.

**What's at a kept place stays at that place, however it's edited before the next wave.** An edit
there always counts as one of the new setting. Only a site that's edited until it has no
customizations at all simply becomes the new standard.

## Routes

Send the login's token as a bearer token. "Everyone" means anyone who's logged in, and a lead only sees
their own sites. An error is `{"error", "message"}`, with a `field` if one is at fault. A write can be
retried under an `idempotency-key` header.

| Route | Who | What it does |
|-|-|-|
| `GET /healthz` | anyone | Answers 200 while the server is up, and needs no token. |
| `POST /login` | anyone | Takes `name` and `password`, and returns a `token`. |
| `POST /logout` | everyone | Ends the session. |
| `POST /password` | everyone | Takes `password` and `new_password`. |
| `POST /members` | engineer | Takes `name`, `password` and a `role`, which is `lead` or `engineer`. |
| `GET /members`, `DELETE /members/:id` | engineer | Lists people, or disables one. |
| `POST /standards` | engineer | Takes `config`, `renames`, `client_owned` and `follows`, which is the latest version if there is one. |
| `GET /standards`, `GET /standards/:version` | everyone | Lists the standards, or shows one. |
| `DELETE /standards/:version` | engineer | Withdraws the latest standard, if no site is on it. |
| `POST /sites` | engineer | Takes `name`, `lead`, the starting `version`, and `config` if the site is already customized. |
| `GET /sites` | everyone | Lists the sites. |
| `GET /sites/:name` | everyone | Shows the `config`, `customizations` and `deleted_items`, and the `deleted_settings` that aren't inside a deleted setting or item. |
| `PUT /sites/:name/config` | everyone | Takes the current `revision` and the whole `config`. With `"forget_deleted": true`, the site's deletions become just what it lacks of its standard. |
| `PUT /sites/:name/lead` | engineer | Takes the new `lead`, who mustn't be disabled. |
| `GET /rollouts/:version` | everyone | Shows each site's status: `needs_decisions`, `needs_approval`, `approved` or `done`. |
| `GET /rollouts/:version/conflicts` | everyone | Lists the groups of conflicts, with their sites. It takes `?limit=`, and `?from=` with a page's `next`. A page ends early at 16 MiB. |
| `POST /rollouts/:version/decisions` | engineer | Takes `decisions`, with a choice for each conflict's id. |
| `GET /rollouts/:version/sites/:name` | everyone | Previews the merged `config`, with its `changes`, `conflicts` and `fingerprint`. |
| `PUT`, `DELETE /rollouts/:version/sites/:name/approval` | its lead | Approves the result with that `fingerprint`, or withdraws the approval. |
| `POST /rollouts/:version/waves` | engineer | Commits the `sites` in one wave. |
| `GET /waves` | engineer | Shows who approved, committed and reversed each wave. |
| `POST /waves/:wave/reversal` | engineer | Takes `{}`. If later edits conflict, a 409 lists a page of those that are undecided, and you send it again with all the `decisions` so far. |

There can be 500 sites, and 100 in a wave. A standard's request may be 256 KiB and a site's 512 KiB,
with 32 levels and 200 bytes in a name. A site of that size takes about 0.1 s to merge if nothing is
renamed, and renamed items can take far longer (see below). Other writes wait while a wave is merged.

A site remembers 8 MiB of paths, for its deleted settings and items and all that was inside them,
counting 32 more bytes for each name or id. That's about 70,000 like `menus.main[home]`. An edit that
needs more gets 409 `too_many_deleted`, and nothing is forgotten.

## Known limits

### Bugs

**Reversing a wave that skipped a version can cost a client's setting or their later edit.** If a
setting passed through a place that the site kept as its own, and was edited afterwards, the reversal's
conflict at that place can only keep one of the two.
- Version 1 is `{"theme":{"color":"blue","font":"Arial"}}`, and the site adds `"brand":"Acme"`.
- Version 2 renames `theme` to `brand`, and version 3 renames `brand.color` to `color`.
- A wave straight to version 3, with `keep_site`, gives `{"brand":"Acme","color":"blue"}`. Make the color
  red, and reverse the wave.
- The one conflict is `both_changed` at `brand`. `keep_site` loses "Acme", and `take_standard` loses the red.

**A dropped item can come back as a stub, if the site skips a version.** If `keep_site` drops a renamed
list, and a later version renames a setting into one of its items, that item arrives unasked with just
that setting.
- Version 1 is `{"nav":[{"id":"shop","url":"/s"}],"badge":"new"}`, and the site adds `"menu":[{"id":"own"}]`.
- Version 2 renames `nav` to `menu`, and version 3 renames `badge` to `menu[shop].badge`.
- A wave straight to version 3, with `keep_site`, gives `{"menu":[{"id":"own"},{"id":"shop","badge":"new"}]}`.

**Renumbering a list can take minutes.** That happens if each item gets its neighbor's id, up or down,
and the client has an item in the way of the last. A reversal can be as slow.
- Version 1's `pages` have the ids `p1` to `p800`, and the site adds its own `p801`.
- Version 2 renames `pages[p1]` to `pages[p2]`, and so on up to `pages[p801]`.
- That one site takes seconds to merge. With 2,500 items, it takes over a minute.

**`forget_deleted` can record deletions that nobody made.** It counts whatever the site lacks of its
standard, including what `keep_site` dropped, and a reversal then asks before giving that back.
- Version 1 is `{"nav":[{"id":"shop","url":"/s"}]}`. The site changes that `url` to `/mine`, and adds
  `"menu":[{"id":"own"}]`.
- Version 2 renames `nav` to `menu`. A wave with `keep_site` gives `{"menu":[{"id":"own"}]}`.
- Send that same config with `"forget_deleted":true`, and `deleted_items` now has `menu[shop]`.
- The reversal then asks `item_returns` at `nav[shop]`, and `keep_site` leaves `nav` empty.

**A second try can mistake one item for another.** That takes an item that the client moved by hand, or
a wave that skips versions and keeps an item where a later one renames another. What was deleted at that
item's path can then be back unasked.
- Version 1 is `{"footer":[],"main":[{"id":"shop","sub":[{"id":"sale"}]}]}`. The client moves shop to
  `footer`, and puts their own `{"id":"shop","own":1}` in `main`.
- Version 2 renames `main[shop]` to `footer[shop]`, and `main[shop].sub[sale]` to `footer[sale]`.
- After a wave with `keep_site`, the site's `deleted_items` has `footer[sale]`. Delete `main[shop]`,
  reverse the wave and commit the site again.
- The site now has `footer[sale]`, and there was no conflict.

**A reversal can ask a needless question, and leave an item in two lists.** That happens if its wave
skipped versions that rename a field and then rename it back.
- Version 1 is `{"footer":[{"id":"jobs","url":"/j"}],"main":[{"id":"about","sub":[]}]}`.
- Version 2 renames the field `sub` to `kids` in `main`, and `footer[jobs]` to `main[about].sub[jobs]`.
  Version 3 renames `kids` back to `sub`.
- Commit a plain site straight to version 3, change the `url` of jobs, and reverse the wave.
- The reversal asks `standard_removed` at `main[about].sub[jobs]`. `keep_site` then leaves jobs both
  there and in `footer`.

### Warnings

These are by design, and can cost you something.
- **`client_owned` can drop a whole group of the standard's settings.** If `theme` is renamed to a
  listed `brand`, and a client has their own `brand.logo`, their site gets nothing of `theme`.
- **A client's value is lost once a standard happens to equal it.** It's no customization from then on,
  and follows the next standard with no conflict, even at a `client_owned` path.
- **A wave can leave a site too large or too deep to edit.** Every edit gets 413 or 400 until one brings
  it under 512 KiB and 32 levels.
- **The largest rollouts can't be listed.** Every site is merged again for each request. With 500 of the
  largest sites and 5,000 renamed items, `GET /rollouts/:version` gives 504 after five minutes.
- **A lead can test a guess at another client's value.** If they give their own site that value, its
  conflict shows the `decided_by` of the other site's decision, though not whose site that is.
- **An engineer can approve any site,** by adding a lead whose password they know and assigning the
  site to them. `GET /waves` names that lead as the approver. Engineers are trusted not to.
- **A client who undoes a wave by hand loses that** if the wave is reversed and tried again, with no
  conflict.
- **An old decision can drop a newer edit.** If `take_standard` gave up a value and the client sets it
  again, a reversal keeps it, and the next wave drops it by that same decision.
- **A lapsed approval can come back.** Change a decision and change it back, and the site is `approved`
  again, though its lead saw nothing to withdraw in between.
- **Skipping a version can bring a deleted item back under a new id,** with no conflict. That's if one
  version puts it in another list without a rename, and the next renames it there.

## What is proved, and what is only tested

A rule that's **proved** holds for every input, and the compiler has confirmed that. One that's
**checked** is enforced by the server, which refuses to save a change that breaks it. One that's **tested**
has held in the examples and the generated cases that were tried, and may fail in others.

Below, "a client's value" means a value that differs from the one in the site's standard. A conflict is
"around" a setting if it's at a group, a list or an item that the setting is in.

### Merging a site

These are proved:
- A site with no customizations, and no deletions that it remembers, becomes exactly the new standard,
  with nothing to decide.
- A client's value ends up under its setting's new name, however many versions rename it or its item. A
  rename that a reversal has stopped in that site doesn't count. The value can only be lost in two ways:
  - Someone chose `take_standard` in a conflict at or around the setting, under any of its names.
  - A conflict lists the setting, or something around it, in `renamed_from`, and nobody chose
    `take_standard` for it.
- What the client deleted stays away, and so does any new item with a deleted one's id, unless someone
  chose `take_standard` in a conflict at or around it. The site remembers a deletion for as long as the
  thing is missing. Both are only proved if nothing is renamed, and no reversal has left the site
  anything to remember for a later version.

The proof about a client's value leaves out two cases, which are only tested:
- The value's path has a name that a rename with `in` is from or to.
- The value is in an item that the client had already moved. Finding those items is only tested too.

These are also only tested:
- A customized site gets the standard's changes at all.
- A client's order of a list is kept, and so are their empty lists, groups and items.
- Deletions follow renames, and a renamed item isn't doubled or dropped.
- Identical conflicts share a decision, and a conflict shows all that it would drop.
- JSON is read and written correctly, and the merge is given the right versions. The proofs are about
  configurations in memory.

### Reversing a wave

These are proved:
- A site that hasn't been edited since the wave gets back the configuration that it had and the
  deletions that it remembered, with nothing to decide.
- In a site that has been edited, every value that was set since the wave follows the renames back. It
  can only be lost in the two ways above, and the same two cases are left out.

For an edited site, it's only tested that the rest of it is restored and its deletions are kept. Working
out which renames to take back is only tested too. So is all that a reversed site remembers for its next
wave, including which renames are stopped.

### Editing a site

It's proved that after an edit, the site remembers just what that edit removed and what was deleted
before, apart from what the edit put back. That leaves out an edit that's refused or has
`forget_deleted`. It's checked that an edit doesn't add to a site's deletions beyond their limit.

### Settling by `client_owned`

These are proved:
- Settling never changes the merged site, a conflict that's been decided, or one outside the listed paths.
- Every other conflict is settled as `keep_site`, unless the merge found a reason for it to stay open, or
  it came up in a version that the site skips.

Finding those reasons is only tested. So it isn't proved that `client_owned` never drops a client's value,
or never takes away what a decision chose. Skipped versions, and using the right version's list, are only
tested too.

### Who can do what

These are proved:
- What a lead is told doesn't depend on other leads' sites, on their approvals or on the waves. That
  covers their own sites, conflicts, cursors, statuses and previews, and whether an edit, an approval or
  its withdrawal is refused.
  - The proof takes the engineers' decisions as given, so a lead who has the same conflict as another
    site sees its decision.
  - It says nothing of timing, and trusts each route to pass on the real caller and send the answer.
- A stored site can only be read for an engineer or its lead. That only engineers reach the copies that
  waves keep is only tested.
- No route lets a lead change another's site, the standards or the decisions. None lets anyone but a
  site's lead approve it, and none edits a submitted standard. These are checked as well.

These are checked:
- A site only gets a newer standard if its lead approved that exact result for its current revision.
- A wave or a reversal is an engineer's, and changes the version of all of its sites.

### What the tests try

The **drawn tests** in src/drawn/ generate their cases from a seed.
- Some draw a site's history, with edits, several standards, waves that skip versions or don't, reversals,
  and a random decision for each conflict. They expect the following:
  - Deletions follow renames. A deleted setting stays away, and a deleted item stays out of every list,
    until someone takes a side of a conflict that shows it.
  - A site remembers just the settings that its client deleted.
  - A client's value is only lost by a decision on a conflict that shows it. A list or a group that they
    put in a value's place, even an empty one, isn't added to without a conflict.
  - The standard's values arrive wherever the client has no say, and an old one only stays by a decision
    that shows it.
  - A reversal gives back each value that no later edit touched, takes later edits back to their old
    names, and forgets no deletion.
- Some reorganize menus over up to three versions. They expect the following:
  - No item is doubled, dropped or brought back without a decision that shows it, and a client's values
    stay in their item.
  - One version's rename of a field reaches the client's values in just the items that it should.
  - Where nothing conflicts, skipping versions gives the same values as taking each.
  - A reversal takes an edit back to where its value was, and asks nothing about an addition where
    neither side of its wave has anything.
  - However many renames a client is in the way of, a value is only dropped by a conflict that shows it.
- Some draw waves that use renamed paths again, and edit, reverse and retry them. Nothing that's deleted
  may be back unasked, and what the reversal kept mustn't move to another setting.
- Some repeat those histories and reorganizations where the clients own every path. Settling mustn't lose
  a client's value, drop an item that's theirs or is renamed, or bring back anything that they deleted.
  What a decision chose may only be missing if a conflict that isn't settled shows it.
- Some draw lists. Items that a client reordered have to keep that order. Renames into a list's items
  mustn't change it, even if they're blocked, and nor may new ids.

**Two drawn tests are known to fail,** with seeds that `stet test --thorough` doesn't draw. Other seeds may
fail too.

| Test | File in src/drawn/ | Seeds | Bug |
|-|-|-|-|
| "reversing a wave and trying it again brings back nothing that's deleted, unasked" | second_tries.tests | 869, 4868 | A second try can mistake one item for another. |
| "in any reorganization, a reversal takes an edit back to where its value was" | reorganized_items.tests | 1117 | A reversal can ask a needless question. |

Examples show that identical conflicts are grouped, and that a site that was saved without its deleted
settings has deleted those that it lacks. The tests of the whole server try races, crashes and disk faults
in a wave. They try each route with another lead's sites, and expect that nothing done to those changes
what a lead is told.

The scripts in test/ run the built server on the largest sites, the most deletions, the largest conflicts,
and the most renames, second tries and `client_owned` paths. slow/most_sites.sh runs 500 of the largest sites.
