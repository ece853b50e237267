# Reviews

## 2027-01-08, of 46cd076

I read the code, and tried the built server:
- About 100,000 generated histories, with up to three versions of renames, `client_owned`, random
  decisions, and a reversal after an edit. I looked for values and items that were lost, doubled,
  stale, reordered or back unasked, and for decisions that had no effect.
- Odd JSON, the deepest configurations, long cursors and chains of renames.
- A stranger, another lead, repeated requests, eight callers at once, and kills and restarts. I found
  nothing wrong with these.

### Bugs, worst first

**1. `client_owned` undoes an engineer's `take_standard`, and the site gets neither side.**
- Version 1 is `{"phone":"111","contact":{"email":"a@x"}}`, and the site is
  `{"phone":"111","support":"Call Bob"}`.
- Version 2 is `{"support":{"email":"a@x","phone":"111"}}`. It renames `contact` to `support` and
  `phone` to `support.phone`, and has `"client_owned":["support"]`.
- The one conflict is `rename_blocked` at `support`, and its `standard` is `{"phone":"111"}`. Decide
  it as `take_standard`.

The site should get `{"support":{"phone":"111"}}`, as that conflict showed, or else have an open
conflict, since a decision always wins over `client_owned` (rule 10). Instead a second
`rename_blocked` appears at `support`, settled as `keep_site`. The site is `needs_approval` with no
open conflicts, and its wave leaves it as `{}`. So "Call Bob" is given up for a phone number that's
then dropped too. Without `client_owned`, the second conflict is open.

**2. A reversal over two versions has to lose either a client's setting or their later edit.**
- Version 1 is `{"theme":{"color":"blue","font":"Arial"}}`, and the site adds `"brand":"Acme"`.
- Version 2 is `{"brand":{"color":"blue","font":"Arial"}}`, and renames `theme` to `brand`. Version 3
  is `{"brand":{"font":"Arial"},"color":"blue"}`, and renames `brand.color` to `color`.
- Roll the site straight to version 3 with `keep_site`, which gives `{"brand":"Acme","color":"blue"}`.
  Change `color` to `red`, and reverse the wave.

It should be possible to end with both "Acme" and the red (rule 6). Nobody edited `brand`, and the wave
moved nothing out of it. Instead the one conflict is `both_changed` at `brand`, and says that the site
has `{"color":"red"}` there. `keep_site` gives `{"brand":{"color":"red"},"theme":{…"blue"…}}`, without
"Acme". `take_standard` gives `{"brand":"Acme","theme":{…"blue"…}}`, without the red.

**3. One decision drops a client's value that no conflict shows.**
- Version 1 is `{"nav":[{"id":"blog","url":"/b"},{"id":"jobs","url":"/j"}]}`.
- Sites a and b each add `"menu":[{"id":"own"}]`, and give blog `"href":"/h"`. Site a also changes
  blog's `url` to `/mine`.
- Version 2 is `{"menu":[{"id":"blog","href":"/b"},{"id":"careers","href":"/j"}]}`. It renames `nav`
  to `menu`, `nav[jobs]` to `menu[careers]`, and `url` to `href` in `nav`.

Some conflict should show `/mine` before it's dropped (rule 1, and README.md's "A client's value is
only lost by a decision on a conflict that shows it"). One does if jobs isn't renamed. Instead a and b
share a single `rename_blocked` at `menu`, and `/mine` is nowhere in the list of conflicts. `keep_site`
drops it, and only the preview's `changes` show that.

**4. An item that `keep_site` dropped comes back as a stub, if the site skips a version.**
- Version 1 is `{"nav":[{"id":"shop","label":"Shop","url":"/s"}],"badge":"new"}`, and the site adds
  `"menu":[{"id":"own"}]`.
- Version 2 only renames `nav` to `menu`. Version 3 only renames `badge` to `menu[shop].badge`.
- Roll the site straight to version 3. Decide its one conflict, at `menu`, as `keep_site`.

The menu should stay as it is, or there should be a conflict at `menu[shop]`, as there is when the
site takes each version in turn. NOTES.md lets a setting move into a kept place, but not bring half of
a dropped item with it. Instead the wave gives `{"menu":[{"id":"own"},{"id":"shop","badge":"new"}]}`,
a menu item with no label or url that nobody was asked about.

**5. Renumbering a list takes minutes if a client has an item with the next id.**
- Version 1 has the list `pages`, with the ids `p1` to `pN`. The site adds `{"id":"p(N+1)","own":1}`.
- Version 2 renames each `pages[pI]` to `pages[p(I+1)]`.

README.md gives up to 0.5 s for a site with 5,000 renamed items. Instead:

| N | Request | Time | If the client's item has another id |
|-|-|-|-|
| 800 | one site's preview | 3.4 s | 0.02 s |
| 800 | `GET /rollouts/2`, with 24 such sites | 88 s | 0.18 s |
| 2,500 | one site's preview, or its rollout's statuses or conflicts | 71 to 78 s | 0.06 s |

### For the owner to decide

README.md or NOTES.md allows each of these. I tried them, and they could hurt someone.
- **`client_owned` can drop a whole group of the standard's settings.** A client has added
  `brand.logo`, and the standard renames `theme` to `brand` with `"client_owned":["brand"]`. That's
  settled, and the site ends as `{"brand":{"logo":"x.png"}}`, with no color or font.
- **A client's own color is lost once a placeholder happens to equal it.** The client chose navy,
  version 2 has navy, and version 3 has black. The site turns black with no conflict, though both
  versions list the color in `client_owned`.
- **A wave can leave a site that can't be edited without cutting it down.** A site of 400 kB that gains
  200 kB gets 413 for a change of one value. One that a rename takes past 32 levels gets 400, which
  NOTES.md doesn't mention.
- **The largest rollout can't be listed.** With 500 sites of 33,000 items, 5,000 of them renamed,
  `GET /rollouts/2` gave 504 after five minutes.
- **A lead can test a guess at another client's value.** If they set their own site to that value, its
  conflict shows the `decided_by` of the other site's decision.
- **An engineer can approve any site.** They add a lead whose password they know, reassign the site,
  approve and commit it, and assign it back. `GET /waves` names that lead as the approver.
