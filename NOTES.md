# Notes

## Rules that must always hold
1. My client's customization is only dropped by a decision on a conflict that shows it.
2. A customization follows its setting when the standard renames it.
3. A setting or item that my client deleted doesn't come back unless someone decides that it should,
   or tells the site to forget it.
4. A site with no customizations ends up exactly equal to the new standard.
5. No wave changes my site unless I, its lead, approved exactly that result.
6. A wave is committed or reversed for all of its sites or for none, and reversing it gives back
   what each site had, plus any edits made since. If nobody has edited its sites, that asks nothing,
   and gives each one back what it remembered too.
7. No other lead can see or change my sites.
8. A renamed item stays one item, with all that my client did to it. It's never doubled, dropped or
   brought back without a decision.
9. A field's rename misses no item in its reach, unless a decision says so.
10. My decision on a conflict always wins over `client_owned`, which never takes away what I chose.
11. `client_owned` settles no conflict outside its paths, or outside its own rollout.
12. Reversing a wave and trying it again never brings back what my client deleted, or moves what I
    chose to keep, without a decision.

## Other rules
- Engineers decide conflicts, once for the whole group. Each lead then approves or doesn't.
- A conflict at or inside one of a standard's `client_owned` paths is settled as `keep_site` in that
  standard's rollout, until an engineer decides it. That isn't a decision, so it stays open if
  `keep_site` would:
  - drop a value, an addition or an order of the client's that the kept place doesn't have too;
  - drop an item that one of the wave's versions renames;
  - take away anything that a decision on another conflict chose, on either side and in any of the
    wave's versions, or stop a rename that one chose to make;
  - keep a setting that a rename has put where the client deleted one.
- A rename that's blocked in a skipped version is only settled if `client_owned` covers both that
  version's path and the last one.
- `client_owned` does settle a blocked rename that only drops the standard's values, whatever the
  client deleted among them. That includes a list whose items have no renames of their own, and a
  field's rename, since no item is left with the old name. It may be a whole group.
- If a conflict is settled for some of a group's sites and open for others, the group has no `choice`.
- A lead may see that their own conflict is already decided, and by whom, though not for whose site.
- A reversal keeps the edits made since its wave. If one conflicts with going back, the reversal
  waits for an engineer's decision.
- A reversal takes nothing back into a place that the site lacked before the wave, unless it's been
  edited since. Only then does it ask about a deleted item that would come back with it.
- A reversed site also remembers the deletions that only a later version has a path for. They wait
  for that version, or for one that replaces it. An edit with `forget_deleted` forgets them.
- If a rename had replaced a setting, a reversal gives that one back, even if the client has deleted
  what replaced it. Unless it's customized, the next wave asks before anything is put there.
- A reversal's `keep_site` at a deleted setting drops what was to be renamed back to it. That's then
  deleted too, so the next wave doesn't bring it.
- What a client undid by hand after a wave is no customization once that's reversed, so the next
  wave changes it again.
- A value that equals its standard's is no customization, and follows the standard from then on,
  even at a `client_owned` path.
- At the limit on deletions, the edit is refused. Nothing is forgotten unasked.
- A rename of one item's field doesn't reach other items, such as the client's own. A rename with
  `in` does.
- Two conflicts are identical if their path, kind and all three sides are. A decision holds for any
  site that has that conflict in that rollout, now or later, and even after a reversal.
- To treat one site in a group differently, commit the others and then change the decision.
- Deciding a blocked rename can uncover another conflict. Deciding a conflict inside a setting that a
  rename brings back can change what would come back, which is then asked about again.
- A place that's kept from a rename gets none of that wave's changes, except to the settings that a
  later version's renames move into it or out of it.
- An approval lapses if the site is edited or reassigned, its merged result changes, or its lead is
  disabled. If only a decision had changed the result, changing it back restores the approval. A
  reversal needs no approval, and its sites have to be approved again.
- Engineers can't be leads. They can edit any site directly, on a client's behalf.
- An engineer chooses a new member's first password, so the member should change it. Engineers are
  trusted not to act as a lead whom they've added.
- A site may skip versions, and follows the renames of each. Its waves are reversed last to first.
  A new item of a skipped version is only asked about under the id that it ends up with.
- A reversal takes back only the renames that its wave made in that site. A wave that was saved
  without that record is taken to have made them all.
- A reversal's decisions have to fit in one request, which is about 20,000 of them. With more
  conflicts than that, some of the sites have to be edited first.
- A version's renames happen at once: `from` is a path in the previous standard, and `to` in the new.
- A deleted item counts under the id that it has after a version's renames. So if `blog` becomes `news`
  while `news` becomes `press`, a client who deleted `news` has deleted `press`, and isn't asked.
- A field's rename and a rename of one setting may lead to the same field of an item, and the setting's
  wins. If the client customized the other field, that's `rename_blocked`.
- A rename is of one setting, group or item, along with all that's inside it, or of a field of every
  item. Its `in` can't be an item or the whole configuration.
- A deleted setting is back if a rename gives its path to another one. So if a client deleted `help`,
  and the standard later renames `phone` to `help` or to `help.phone`, that's `setting_returns`, and
  `keep_site` drops the phone too.
- If both sides add a list or a group at one place, its contents are merged. If both put one in the
  place of another kind of thing, that's a conflict.
- A new id, or an id in another list, is a new item unless a rename leads to it.
- An item that's kept from its rename is the client's own, so it gets a field's rename, but not those
  of its own fields or items that lead into its new path. What's renamed out of it still leaves.
- A site that keeps an item from its rename counts as having deleted it from the new list, if it has
  that list and no item at the new path.
- An item's rename is also blocked if it would replace an item that the client moved, or take it into
  a list or group that the site remembers them deleting.
- If `keep_site` drops a renamed list, the items that stay in that list go with it.
- An item that a client has moved already is in a field rename's reach if its old path is.
- An item that only one side places stays behind the shared item that it followed, the client's first.
- A rename into an item never changes the order that its list would otherwise get.
- An item counts as moved by the client if it has changed sides with any other.
- A deleted setting or item is remembered, and counts as a customization, until the site has it again
  at that path, or an edit says to forget it. That follows renames, and lasts through reversals.
- What only the standard removed isn't a client's deletion. Nor is a setting that the site never had.
- All that was inside a deleted setting or item is remembered too. So if a client puts back an item
  without one of its fields, that field is still deleted.
- A site that was saved before settings were remembered counts as having deleted the settings of its
  version that it lacks. So do the copies that its waves keep. If that puts it over the limit, an
  edit can't add to its deletions, and one with `forget_deleted` has to bring it under.
- A reversal only asks about what was deleted since its wave. It gives back all that the site
  remembered before the wave, even if an edit has forgotten that since.
- An item stays in its renamed list with all of its fields, even if the list's new name once had a
  deleted item with that id. If a rename also leads into it, that one's fields are asked about.
- The order of an object's names doesn't matter, and they come back sorted. Numbers are compared as
  written, so 1.0 isn't 1. A null is a value, and not a deletion.
- A list in which only some items have an id, or two have the same one, is refused.
- Sites can't be deleted, and every wave's copies of its sites are kept.
- A merge can leave a site over the size or the depth of a request. Its next edit then has to bring
  it under.
- A rollout's statuses and conflicts are worked out for all of its sites on each request, which fails
  if that takes too long.
