# Notes

There are no open questions about the spec.

## Rules that must always hold
1. My client's customization is only dropped by a decision on a conflict that shows it.
2. A customization follows its setting when the standard renames it.
3. A setting or item that my client deleted doesn't come back unless someone decides that it should,
   or tells the site to forget it.
4. A site with no customizations ends up exactly equal to the new standard.
5. No wave changes my site unless I, its lead, approved exactly that result.
6. A wave is committed or reversed for all of its sites or for none, and reversing it gives back
   what each site had, plus any edits made since. If nobody has edited its sites, that asks nothing,
   and gives each one back what it remembered too.
7. No other lead can see or change my sites.
8. A renamed item stays one item, with all that my client did to it. It's never doubled, dropped or
   brought back without a decision.
9. A field's rename misses no item in its reach, unless a decision says so.
10. My decision on a conflict always wins over `client_owned`, which never takes away what I chose.
11. `client_owned` settles no conflict outside its paths, or outside its own rollout.
12. Reversing a wave and trying it again never brings back what my client deleted, or moves what I
    chose to keep, without a decision.

## Other rules
These are the ones that neither SPEC.md nor README.md gives.

### People and sites
- An engineer chooses a new member's first password, so the member should change it.
- Sites can't be deleted, and every wave's copies of its sites are kept.

### Merging
- The order of an object's names doesn't matter, and they come back sorted. Numbers are compared as
  written, so 1.0 isn't 1. A null is a value, and not a deletion.
- If both sides add a list or a group at one place, its contents are merged. If both put one in the
  place of another kind of thing, that's a conflict.
- A new id, or an id in another list, is a new item unless a rename leads to it.
- An item counts as moved by the client if it has changed sides with any other. One that only one side
  places stays behind the shared item that it followed, the client's first.

### Deciding conflicts
- To treat one site in a group differently, commit the others and then change the decision.
- Deciding a blocked rename can uncover another conflict. Deciding a conflict inside a setting that a
  rename brings back can change what would come back, which is then asked about again.

### Blocked renames
- An item's rename is also blocked if it would replace an item that the client moved, or take it into
  a list or group that the site remembers them deleting.
- A field's rename and a rename of one setting may lead to the same field of an item, and the setting's
  wins. If the client customized the other field, that's `rename_blocked`.
- A place that's kept from a rename gets none of that wave's changes, except to the settings that a
  later version's renames move into it or out of it.
- An item that's kept from its rename gets a field's rename, but not those of its own fields or items
  that lead into its new path. What's renamed out of it still leaves. If `keep_site` drops the renamed
  list that it stays in, it goes with that list.
- The site counts as having deleted such an item from the new list, if it has that list and no item at
  the new path.

### Deletions
- A deleted setting or item is remembered with all that was inside it, and counts as a customization,
  until the site has it again at that path or an edit says to forget it. So if a client puts back an
  item without one of its fields, that field is still deleted. What only the standard removed isn't a
  client's deletion, and nor is a setting that the site never had.
- A deletion follows renames, and a deleted item counts under the id that it has after them. So if
  `blog` becomes `news` while `news` becomes `press`, a client who deleted `news` has deleted `press`,
  and isn't asked. Likewise, a new item of a skipped version is only asked about under its last id.
- A deleted setting is back if a rename gives its path to another one. So if a client deleted `help`,
  and the standard later renames `phone` to `help` or to `help.phone`, that's `setting_returns`, and
  `keep_site` drops the phone too.
- An item stays in its renamed list with all of its fields, even if the list's new name once had a
  deleted item with that id. If a rename also leads into it, that one's fields are asked about.

### Renames of fields
- An item that a client has moved already is in a field rename's reach if its old path is.

### `client_owned`
- It settles a blocked rename that only drops the standard's values, whatever the client deleted among
  them. That includes a list whose items have no renames of their own, and a field's rename, since no
  item is left with the old name.
- A rename that's blocked in a skipped version is only settled if the list covers both that version's
  path and the last one.
- If a conflict is settled for some of a group's sites and open for others, the group has no `choice`.

### Reversals and second tries
- A reversal takes back only the renames that its wave made in that site.
- It takes nothing back into a place that the site lacked before the wave, unless that's been edited
  since. Only then does it ask about an item that was deleted before the wave and would come back with
  it. Otherwise it only asks about what was deleted since.
- It gives back all the deletions that the site remembered before the wave, even if an edit has
  forgotten them since.
- The deletions that only a later version has a path for wait for that version, or for one that replaces
  it. An edit with `forget_deleted` forgets them.
- If a rename had replaced a setting, a reversal gives that one back, even if the client has deleted
  what replaced it. Unless it's customized, the next wave asks before anything is put there.
- A reversal's `keep_site` at a deleted setting drops what was to be renamed back to it. That's then
  deleted too, so the next wave doesn't bring it.
- A reversal's decisions have to fit in one request, which is about 20,000 of them. With more
  conflicts than that, some of the sites have to be edited first.

### Data from older releases
- A wave that was saved with no record of which renames it made is taken to have made them all.
- A site that was saved before settings were remembered counts as having deleted the settings of its
  version that it lacks. So do the copies that its waves keep. If that puts it over the limit, an
  edit can't add to its deletions, and one with `forget_deleted` has to bring it under.
