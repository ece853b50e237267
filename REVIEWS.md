# Reviews

Of the bugs below, the first review's 2, 4 and 5 and the second's 3 remain, as README.md's known limits.
The others are fixed. The owner has settled all ten questions as built, and NOTES.md has their rules.

## 2027-01-08, of 46cd076

I read the code, and tried the built server:
- About 100,000 generated histories, with up to three versions of renames, `client_owned`, random
  decisions, and a reversal after an edit. I looked for values and items that were lost, doubled,
  stale, reordered or back unasked, and for decisions that had no effect.
- Odd JSON, the deepest configurations, long cursors and chains of renames.
- A stranger, another lead, repeated requests, eight callers at once, and kills and restarts. I found
  nothing wrong with these.

### Bugs, worst first

**1. `client_owned` undoes an engineer's `take_standard`, and the site gets neither side.**
- Version 1 is `{"phone":"111","contact":{"email":"a@x"}}`, and the site is
  `{"phone":"111","support":"Call Bob"}`.
- Version 2 is `{"support":{"email":"a@x","phone":"111"}}`. It renames `contact` to `support` and
  `phone` to `support.phone`, and has `"client_owned":["support"]`.
- The one conflict is `rename_blocked` at `support`, and its `standard` is `{"phone":"111"}`. Decide
  it as `take_standard`.

The site should get `{"support":{"phone":"111"}}`, as that conflict showed, or else have an open
conflict, since a decision always wins over `client_owned` (rule 10). Instead a second
`rename_blocked` appears at `support`, settled as `keep_site`. The site is `needs_approval` with no
open conflicts, and its wave leaves it as `{}`. So "Call Bob" is given up for a phone number that's
then dropped too. Without `client_owned`, the second conflict is open.

**2. A reversal over two versions has to lose either a client's setting or their later edit.**
- Version 1 is `{"theme":{"color":"blue","font":"Arial"}}`, and the site adds `"brand":"Acme"`.
- Version 2 is `{"brand":{"color":"blue","font":"Arial"}}`, and renames `theme` to `brand`. Version 3
  is `{"brand":{"font":"Arial"},"color":"blue"}`, and renames `brand.color` to `color`.
- Roll the site straight to version 3 with `keep_site`, which gives `{"brand":"Acme","color":"blue"}`.
  Change `color` to `red`, and reverse the wave.

It should be possible to end with both "Acme" and the red (rule 6). Nobody edited `brand`, and the wave
moved nothing out of it. Instead the one conflict is `both_changed` at `brand`, and says that the site
has `{"color":"red"}` there. `keep_site` gives `{"brand":{"color":"red"},"theme":{…"blue"…}}`, without
"Acme". `take_standard` gives `{"brand":"Acme","theme":{…"blue"…}}`, without the red.

**3. One decision drops a client's value that no conflict shows.**
- Version 1 is `{"nav":[{"id":"blog","url":"/b"},{"id":"jobs","url":"/j"}]}`.
- Sites a and b each add `"menu":[{"id":"own"}]`, and give blog `"href":"/h"`. Site a also changes
  blog's `url` to `/mine`.
- Version 2 is `{"menu":[{"id":"blog","href":"/b"},{"id":"careers","href":"/j"}]}`. It renames `nav`
  to `menu`, `nav[jobs]` to `menu[careers]`, and `url` to `href` in `nav`.

Some conflict should show `/mine` before it's dropped (rule 1, and README.md's "A client's value is
only lost by a decision on a conflict that shows it"). One does if jobs isn't renamed. Instead a and b
share a single `rename_blocked` at `menu`, and `/mine` is nowhere in the list of conflicts. `keep_site`
drops it, and only the preview's `changes` show that.

**4. An item that `keep_site` dropped comes back as a stub, if the site skips a version.**
- Version 1 is `{"nav":[{"id":"shop","label":"Shop","url":"/s"}],"badge":"new"}`, and the site adds
  `"menu":[{"id":"own"}]`.
- Version 2 only renames `nav` to `menu`. Version 3 only renames `badge` to `menu[shop].badge`.
- Roll the site straight to version 3. Decide its one conflict, at `menu`, as `keep_site`.

The menu should stay as it is, or there should be a conflict at `menu[shop]`, as there is when the
site takes each version in turn. NOTES.md lets a setting move into a kept place, but not bring half of
a dropped item with it. Instead the wave gives `{"menu":[{"id":"own"},{"id":"shop","badge":"new"}]}`,
a menu item with no label or url that nobody was asked about.

**5. Renumbering a list takes minutes if a client has an item with the next id.**
- Version 1 has the list `pages`, with the ids `p1` to `pN`. The site adds `{"id":"p(N+1)","own":1}`.
- Version 2 renames each `pages[pI]` to `pages[p(I+1)]`.

README.md gives up to 0.5 s for a site with 5,000 renamed items. Instead:

| N | Request | Time | If the client's item has another id |
|-|-|-|-|
| 800 | one site's preview | 3.4 s | 0.02 s |
| 800 | `GET /rollouts/2`, with 24 such sites | 88 s | 0.18 s |
| 2,500 | one site's preview, or its rollout's statuses or conflicts | 71 to 78 s | 0.06 s |

### For the owner to decide

README.md or NOTES.md allows each of these. I tried them, and they could hurt someone.
- **`client_owned` can drop a whole group of the standard's settings.** A client has added
  `brand.logo`, and the standard renames `theme` to `brand` with `"client_owned":["brand"]`. That's
  settled, and the site ends as `{"brand":{"logo":"x.png"}}`, with no color or font.
- **A client's own color is lost once a placeholder happens to equal it.** The client chose navy,
  version 2 has navy, and version 3 has black. The site turns black with no conflict, though both
  versions list the color in `client_owned`.
- **A wave can leave a site that can't be edited without cutting it down.** A site of 400 kB that gains
  200 kB gets 413 for a change of one value. One that a rename takes past 32 levels gets 400, which
  NOTES.md doesn't mention.
- **The largest rollout can't be listed.** With 500 sites of 33,000 items, 5,000 of them renamed,
  `GET /rollouts/2` gave 504 after five minutes.
- **A lead can test a guess at another client's value.** If they set their own site to that value, its
  conflict shows the `decided_by` of the other site's decision.
- **An engineer can approve any site.** They add a lead whose password they know, reassign the site,
  approve and commit it, and assign it back. `GET /waves` names that lead as the approver.

## 2027-01-08, of 6d85f95

The code is the same as in the review above, so its bugs are still there. I looked where it didn't, on
the built server:
- About 350,000 generated histories of a site, with waves on top of waves, edits between them, several
  reversals, a reversed wave that's tried again, and `forget_deleted`.
- Data saved by four earlier builds, with approvals and waves, and then opened by this one. Every site
  was unchanged and every wave reversed properly. Two approvals lapsed, as they should, since their
  merged results had changed.
- 18 large kinds of rename, including 100 skipped versions. The only slow ones were more cases of bug 5
  above: it also happens when ids are renumbered downward, and in a reversal.
- A second server on the same data, data behind a link, and files that were damaged or cut short. Damaged
  data is refused. A journal that's cut short opens without its later changes, and the log says so.

### Bugs, worst first

**1. What a client deleted comes back unasked when a reversed wave is tried again.**
- Version 1 is `{"title":"T","popup":"Join us"}`, and the site is plain.
- Version 2 is `{"title":"T","popup":{"text":"Join us","enabled":true}}`, and renames `popup` to
  `popup.text`.
- Commit the site, and delete its `popup`. Reverse the wave, and roll version 2 out again.

The site should stay `{"title":"T"}`, or have a conflict at `popup` (rule 3, and NOTES.md's "lasts through
reversals"). It has one if version 1 calls the setting `banner`. Instead there's no conflict in the
reversal or the rollout, and the site ends as `{"title":"T","popup":{"enabled":true}}`. Its
`deleted_settings` goes from `["popup"]` to `["popup.text"]`.

It happens to items too, which SPEC.md rules out. Version 1 is `{"menu":[{"id":"blog","url":"/b"}]}`.
Version 2 renames `menu[blog]` to `menu[news]`, and adds `{"id":"blog","url":"/new"}`. Commit, delete both
items, reverse and commit again. The new blog is back, with no conflict. If only the new blog is deleted,
the reversal asks, and it's back in the next wave whichever way that was decided.

**2. An edit that a reversal was told to keep is moved to another setting by the next wave.**
- Version 1 is `{"ads":{"top":true}}`, and the site is plain.
- Version 2 is `{"ads":{"slots":{"top":true},"tracking":true}}`, and renames `ads` to `ads.slots`.
- Commit the site, and set `ads.tracking` to false. Reverse the wave, with `keep_site` for its one
  conflict, which gives `{"ads":{"tracking":false}}`. Roll version 2 out again.

`ads.tracking` should still be false, or there should be a conflict (rules 1 and 2), since the only
decision was to keep it. Instead there's none, and the site ends as
`{"ads":{"slots":{"tracking":false},"tracking":true}}`, with tracking on again. Likewise, if version 2
renames `phone` to `fax` and adds a new `phone`, the number that the client put in the new `phone` ends
up as their `fax`, and `phone` is the standard's.

**3. `forget_deleted` records deletions that nobody made, and a reversal then acts on them.**
- Version 1 is `{"nav":[{"id":"shop","url":"/s"}]}`. The site changes that `url` to `/mine`, and adds
  `"menu":[{"id":"own"}]`.
- Version 2 only renames `nav` to `menu`. Commit with `keep_site`, which gives `{"menu":[{"id":"own"}]}`.
- Send that same config with `"forget_deleted":true`, and reverse the wave.

There was nothing to forget, so the reversal should ask nothing and give back `nav` with `/mine` (rule 6),
as it does without the flag. Instead the edit takes a new revision, and `deleted_items` goes from `[]` to
`["menu[shop]"]`. The reversal gets 409 with `item_returns` at `nav[shop]`, and `keep_site` gives
`"nav":[]`. After `take_standard`, the site still lists `menu[shop]` as deleted.

**4. An unrelated edit makes a reversal ask a question, which shows the wrong result.**
- Version 1 is `{"menu":[{"id":"shop","items":[{"id":"sale","url":"/s"}]}]}`, and the site is
  `{"menu":[]}`.
- Version 2 is `{"menu":[{"id":"shop","items":[]},{"id":"sale","url":"/sale"}]}`, and renames
  `menu[shop].items[sale]` to `menu[sale]`.
- Commit with `take_standard`, which gives the site just sale. Add `"title":"T"`, and reverse the wave.

That should give `{"menu":[],"title":"T"}` at once, since the edit conflicts with nothing (rule 6).
Instead it gets 409 with `rename_blocked` at `menu[shop]`, whose `standard` shows the deleted shop coming
back. An engineer who picks `keep_site` to prevent that leaves version 2's sale in the reversed site. It's
`take_standard` that gives the right result, with no shop.

### For the owner to decide

README.md or NOTES.md allows each of these, or could be read to. I tried them, and they could hurt someone.
- **A client who undoes a wave by hand loses that if the wave is reversed and tried again.** Version 2
  turns blue to navy and removes jobs. The client sets blue again and puts jobs back. After a reversal and
  a second wave, the site is navy and has no jobs, with no conflict.
- **An old decision drops a newer edit.** The client's red is given up by `take_standard`, and they set
  red again after the wave. The reversal keeps it, but the second wave drops it by the first decision.
- **A lapsed approval can come back.** Change a decision, and the site shows `needs_approval`, so a lead
  who has changed their mind sees nothing to withdraw. Change it back, and the site is `approved` and can
  be committed.
- **Skipping a version can bring a deleted item back under a new id.** The client deleted `main[blog]`.
  Version 2 puts blog in `footer` without a rename, and version 3 renames it to `footer[news]`. A site that
  takes each version is asked, and one that skips gets the item with no conflict.
