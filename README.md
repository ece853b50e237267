# Client Site Template Rollout

An HTTP service that merges a new standard configuration into customized client sites. An engineer
submits the standard with its renamed settings and items, and decides each group of identical
conflicts once. Account leads approve their own sites, and the engineer commits them in waves that
can be reversed.

## Running it

    stet build
    ENGINEER_NAME=eve ENGINEER_PASSWORD='a long password' tmp/main

That adds the first engineer, listens on 127.0.0.1:8080 (`HOST`, `PORT`) and keeps its data in data/
(`DATA`). Here is a whole rollout, from another shell:

```sh
api() { curl -s -X "$2" "127.0.0.1:8080$3" ${1:+-H "Authorization: Bearer $1"} ${4:+--json "$4"}; echo; }
field() { sed "s/.*\"$1\":\"\([^\"]*\)\".*/\1/"; }

eve=$(api "" POST /login '{"name":"eve","password":"a long password"}' | field token)
lead=$(api $eve POST /members '{"name":"ann","password":"another password","role":"lead"}' | field id)
ann=$(api "" POST /login '{"name":"ann","password":"another password"}' | field token)

# The first standard, and a client who changes the color and deletes the blog.
api $eve POST /standards '{"config":{"color":"blue","menu":[{"id":"home"},{"id":"blog"}]}}'
api $eve POST /sites '{"name":"acme","lead":"'$lead'","version":1}'
api $ann PUT /sites/acme/config '{"revision":1,"config":{"color":"red","menu":[{"id":"home"}]}}'

# The next standard renames the color, changes it, and adds an item.
api $eve POST /standards '{"follows":1,"renames":[{"from":"color","to":"brand.color"}],
  "config":{"brand":{"color":"navy"},"menu":[{"id":"home"},{"id":"blog"},{"id":"help"}]}}'
conflict=$(api $eve GET /rollouts/2/conflicts | field id)
api $eve POST /rollouts/2/decisions '{"decisions":{"'$conflict'":"keep_site"}}'

seen=$(api $ann GET /rollouts/2/sites/acme | field fingerprint)
api $ann PUT /rollouts/2/sites/acme/approval '{"fingerprint":"'$seen'"}'
api $eve POST /rollouts/2/waves '{"sites":["acme"]}'
api $ann GET /sites/acme   # brand.color is red, and the menu is home and help
api $eve POST /waves/1/reversal '{}'
```

## Configurations

A configuration is a JSON object. An array of objects that each have a string `id` is a list of
items, and is merged by those ids. An array in which nothing has an `id` is one value, and any other
is refused, as one with numbers for ids is. A path is written as `menus.main[home].label`, with a
backslash before any `.`, `[`, `]` or `\` in a name. A setting is any name in an object: a value, a
group, a whole list or an item's field. It's known by its whole path.

A standard's `renames` come in three forms, and all happen at once:

| Form | What it renames |
|-|-|
| `{"from":"color","to":"brand.color"}` | A setting, with all that's inside it |
| `{"from":"main[careers]","to":"footer[jobs]"}` | An item's id, its list or both. Within one list it keeps its place, and in another it's placed as a new item is. A deleted one stays deleted. If the client has made the move already, theirs is merged as the same item, in their place |
| `{"in":"menus","from":"url","to":"href"}` | That field of every item at any depth in a group or list of the previous standard, including the client's own. These are plain names, with no backslashes. A rename of one item's field wins over it. A reversal takes it back in later items too, but not in a field that was called `href` before |

A standard is refused with 400 `bad_rename` if a path isn't in its standard, an item is renamed to a
setting or the reverse, or two renames are from one path or to one. So is one in which a field's
rename uses `id` or one name twice, leads to the new standard in no item, or shares a `from` or a `to`
with another that overlaps it.

A conflict shows what the site's starting version (`base`), the `site` and the new `standard` have
at its path. It's decided as `keep_site` or `take_standard`.

| Kind | What happened |
|-|-|
| `both_changed`, `both_added` | The client and the standard gave it different values |
| `client_deleted` | The client deleted it, and the standard changed it |
| `standard_removed` | The client changed or moved it, and the standard removed it |
| `both_reordered` | They put a list in different orders |
| `item_returns` | The merge would add an item to a list, and the site remembers a deleted item with that id, from any list. So unrelated items that share an id are asked about too |
| `setting_returns` | The merge would bring back a setting that the client once deleted, and no conflict at or around it shows that. `keep_site` leaves out all that `standard` shows, including any settings in `renamed_from` that moved there |
| `rename_blocked` | The client customized the place that the settings in `renamed_from` move to, or it's a new item with an id that they once deleted. `keep_site` keeps that place and drops those settings. `take_standard` puts them there, with the client's values, as `standard` shows. `altered` shows what the client had in any of them that `standard` doesn't show whole, as when one moves into another. An item's rename is also blocked if the client deleted an item with its new id or at its new path, or moved it within a list that it's leaving. `keep_site` doesn't drop an item, which stays in its old list as the client's own |

**If a client has already made a setting's rename themselves, answer `keep_site`.** That's a
`rename_blocked` with no `standard`. They deleted the old setting, so `take_standard` moves that
deletion to the new name, and the setting is gone.

A standard may list the settings and items that belong to the clients, as in
`"client_owned":["brand.color"]`. In that version's rollout, a conflict at or inside one of them is
settled as `keep_site`. It's listed with that `choice` and no `decided_by`, isn't open, and can still
be decided either way. One at something that only contains such a path isn't settled. Nor is one in
which `keep_site` would drop a customization or a renamed item, bring back a deleted setting, or take
away what a decision on another conflict chose (see NOTES.md). The next standard doesn't inherit the
list, and a reversal doesn't use it. A path that isn't in the new standard gets 400 `bad_path`.

## Trying a reversed wave again

A version can rename a path and also use the old one, as when `phone` becomes `fax` and there's a new
`phone`. The version before it has just one name for the two, so a reversed site remembers which it has.
- If the client deleted the new `phone`, the next wave asks before that's back.
- If the reversal kept their new `phone`, that rename isn't made in that site. `phone` stays where it
  is, and `fax` arrives from the standard as a new setting. Items and their fields go the same way.

**What's at a kept place stays at that place, however it's edited before the next wave.** An edit
there always counts as one of the new setting. Only a site that's edited until it has no
customizations at all simply becomes the new standard.

## Routes

Send the login's token as a bearer token. A lead only sees their own sites. An error is
`{"error", "message"}`, with a `field` if one is at fault. A write can be retried under an
`idempotency-key` header.

| Route | Who | Body, or what it returns |
|-|-|-|
| `POST /login` | anyone | `name`, `password` |
| `POST /logout`, `POST /password` | everyone | the second takes `password`, `new_password` |
| `POST /members` | engineer | `name`, `password`, `role` (`lead` or `engineer`) |
| `GET /members`, `DELETE /members/:id` | engineer | lists people, or disables one |
| `POST /standards` | engineer | `config`, `renames`, `client_owned`, and `follows`: the latest version, if there is one |
| `GET /standards`, `GET /standards/:version` | everyone | |
| `DELETE /standards/:version` | engineer | withdraws the latest, if no site is on it |
| `POST /sites` | engineer | `name`, `lead`, its starting `version`, and `config` if it's already customized |
| `GET /sites`, `GET /sites/:name` | everyone | the second has its `config`, `customizations` and `deleted_items`, and the `deleted_settings` that aren't inside a deleted setting or item |
| `PUT /sites/:name/config` | everyone | the current `revision`, and the whole `config`. With `"forget_deleted": true`, the site's deletions become just what it lacks of its standard |
| `PUT /sites/:name/lead` | engineer | `lead` |
| `GET /rollouts/:version` | everyone | each site's status: `needs_decisions`, `needs_approval`, `approved` or `done` |
| `GET /rollouts/:version/conflicts` | everyone | the groups, with their sites. It takes `?limit=`, and `?from=` with a page's `next`. A page ends early at 16 MiB |
| `POST /rollouts/:version/decisions` | engineer | `decisions`: a choice for each conflict's id |
| `GET /rollouts/:version/sites/:name` | everyone | the merged config, its changes, its conflicts and its `fingerprint` |
| `PUT`, `DELETE /rollouts/:version/sites/:name/approval` | its lead | the first takes that `fingerprint` |
| `POST /rollouts/:version/waves` | engineer | `sites` |
| `GET /waves` | engineer | who approved, committed and reversed each |
| `POST /waves/:wave/reversal` | engineer | `{}`. If later edits conflict, a 409 lists a page of those that are undecided, and you send all the `decisions` so far |

There can be 500 sites, and 100 in a wave. A standard's request may be 256 KiB and a site's 512 KiB,
with 32 levels and 200 bytes in a name. A site of that size takes about 0.1 s to merge if nothing is
renamed, and renamed items can take far longer (see below). Other writes wait while a wave is merged.

A site remembers 8 MiB of paths, for its deleted settings and items and all that was inside them,
counting 32 more bytes for each name or id. That's about 70,000 like `menus.main[home]`. An edit that
needs more gets 409 `too_many_deleted`.

## Known limits

These are bugs. REVIEWS.md has the inputs of the first four.
- **Reversing a wave that skipped a version can cost a client's setting or their later edit.** If a
  setting passed through a place that the site kept as its own, and was edited afterwards, the
  reversal's conflict at that place can only keep one of the two.
- **A dropped item can come back as a stub, if the site skips a version.** If `keep_site` drops a renamed
  list, and a later version renames a setting into one of its items, that item arrives unasked with
  just that setting.
- **Renumbering a list can take minutes.** If each item gets its neighbor's id, up or down, and the
  client has an item in the way of the last, one site takes seconds with 800 items and over a minute
  with 2,500. So can a reversal.
- **`forget_deleted` can record deletions that nobody made.** It counts whatever the site lacks of its
  standard, including what `keep_site` dropped, and a reversal then asks before giving that back.
- **A second try can mistake one item for another.** That takes an item that the client moved by hand, or
  a wave that skips versions and keeps an item where a later one renames another. What was deleted at
  that item's path can then be back unasked.

These are by design, and can cost you something.
- **`client_owned` can drop a whole group of the standard's settings.** If `theme` is renamed to a
  listed `brand`, and a client has their own `brand.logo`, their site gets nothing of `theme`.
- **A client's value is lost once a standard happens to equal it.** It then follows the next standard
  with no conflict, even at a `client_owned` path.
- **A wave can leave a site too large or too deep to edit.** Every edit gets 413 or 400 until one brings
  it under 512 KiB and 32 levels.
- **The largest rollouts can't be listed.** With 500 of the largest sites and 5,000 renamed items,
  `GET /rollouts/:version` gives 504 after five minutes.
- **A lead can test a guess at another client's value.** If they give their own site that value, its
  conflict shows the `decided_by` of the other site's decision.
- **An engineer can approve any site,** by adding a lead whose password they know and assigning the
  site to them. `GET /waves` names that lead as the approver.
- **A client who undoes a wave by hand loses that** if the wave is reversed and tried again, with no
  conflict.
- **An old decision can drop a newer edit.** If `take_standard` gave up a value and the client sets it
  again, a reversal keeps it, and the next wave drops it by that same decision.
- **A lapsed approval can come back.** Change a decision and change it back, and the site is `approved`
  again, though its lead saw nothing to withdraw in between.
- **Skipping a version can bring a deleted item back under a new id,** with no conflict. That's if one
  version puts it in another list without a rename, and the next renames it there.

## How sure it is

**Proved, of an upgrade**
- A site with no customizations, and no deletions that it remembers, becomes exactly the new standard,
  with nothing to decide.
- Every value that a client set ends up under its setting's new name, through the renames of any
  number of versions, including those of items, and apart from any that a reversal has stopped in
  that site. It can only be lost in two ways:
  - A conflict at or around one of its names is decided as `take_standard`.
  - A conflict has it, or something around it, in `renamed_from`, and isn't decided as `take_standard`.
- If nothing is renamed, and no reversal has left the site anything for a later version, whatever the
  client deleted stays away, unless a conflict at or around it is decided as `take_standard`. So does
  any new item with a deleted one's id. The site goes on remembering a deletion for as long as it's
  missing.

**Proved, of a reversal**
- A site that hasn't been edited gets back the configuration that it had and the deletions that it
  remembered, with nothing to decide.
- In a site that has been edited, every value that was set since the wave follows the renames back,
  or is lost in one of the two ways above. That the rest of the site is restored, and that its
  deletions are kept, is only tested. So is working out which renames to take back.

**Proved, of an edit** that isn't refused and doesn't have `forget_deleted`: the site then remembers
just what it removed and what was deleted before, apart from what it put back.

**Proved, of `client_owned`**
- Settling never changes the merged site, a conflict that's been decided, or one outside the list.
- Each of the other conflicts is settled as `keep_site`, unless the merge marked it as needing
  someone's decision or it came up in a skipped version.

That the right conflicts are marked is only tested, and so it isn't proved that `client_owned` never
drops a client's value, or never takes away what a decision chose. Skipped versions, and using the right
version's list, are only tested too.

**Where those proofs stop.** They're about configurations in memory, and what a client set means a
value that differs from the site's standard. These are only tested:
- a client's order of a list, and their empty lists, groups and items;
- a value whose path has a name that a rename with `in` is from or to;
- a value in an item that the client had moved already, and finding those items;
- deletions across renames, and that a renamed item isn't doubled or dropped;
- all that a reversed site remembers for its next wave, including which renames are stopped;
- that a customized site gets the standard's changes at all;
- which conflicts share a decision, and that a conflict shows all that it would drop;
- reading and writing JSON, and giving the merge the right versions.

**Proved, of who can do what**
- A lead gets the same answers and refusals whatever other leads' sites there are, and whatever
  their approvals and the waves hold. That covers their sites, conflicts, cursors, statuses and
  previews, and whether an edit, an approval or its withdrawal is refused.
  - It takes the engineers' decisions as given. A lead who has the same conflict as another site
    sees its decision (see NOTES.md).
  - It says nothing of timing, and trusts each handler to pass the real caller and send the answer.
    A new route needs its own function in src/privacy.stet.
- A stored site can only be read for an engineer or its lead. That only engineers reach the copies
  that waves keep is tested.
- No route lets a lead change another's site, the standards or the decisions, lets anyone but its
  lead approve a site, or edits a submitted standard. These are also checked on every change.

**Checked on every change, before it's saved**
- A site only gets a newer standard if its lead approved that exact result for its current revision.
- A wave or a reversal is an engineer's, and changes the version of all of its sites.
- An edit doesn't add to a site's deletions beyond their limit.

**Tested,** with cases that don't reach the bugs under "Known limits"
- With generated histories of a site, which have edits, several standards, waves that skip versions
  or don't, reversals, and a random decision for each conflict:
  - Deletions follow renames. A deleted setting stays away, and a deleted item stays out of every
    list, until someone takes a side of a conflict that shows it.
  - A site remembers just the settings that its client deleted.
  - A client's value is only lost by a decision on a conflict that shows it. A list or a group that
    they put in a value's place, even an empty one, isn't added to without a conflict.
  - The standard's values arrive wherever the client has no say, and an old one only stays by a
    decision that shows it.
  - A reversal gives back each value that no later edit touched, takes later edits back to their
    old names, and forgets no deletion.
- With generated reorganizations of menus, over up to three versions:
  - No item is doubled, dropped or brought back without a decision that shows it, and a client's
    values stay in their item.
  - One version's rename of a field reaches the client's values in just the items that it should.
  - Where nothing conflicts, skipping versions gives the same values as taking each.
  - A reversal takes an edit back to where its value was, and asks nothing about an addition where
    neither side of its wave has anything.
  - However many renames a client is in the way of, a value is only dropped by a conflict that shows it.
- With generated waves that use renamed paths again, and are edited, reversed and tried again: nothing
  that's deleted is back unasked, and what the reversal kept isn't moved to another setting.
- With those histories and reorganizations, where the clients own every path: settling loses no
  client's value, drops no item that's theirs or is renamed, and brings back nothing that they deleted.
  What a decision chose is only missing if a conflict that isn't settled shows it.
- With generated lists: items that a client reordered keep that order. Renames into a list's items
  don't change it, even if they're blocked, and nor do new ids.
- By examples: identical conflicts are grouped, and a site that was saved without its deleted
  settings has deleted those that it lacks.
- On the whole server: races, crashes and disk faults in a wave, each route with another lead's
  sites, and that nothing done to those changes what a lead is told. test/largest.py runs the
  largest sites, and slow/most_sites.sh runs 500 of them. test/limits.py runs the most deletions
  and the largest conflicts, and test/menus.py the most renames, second tries and `client_owned` paths.
