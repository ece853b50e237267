# Notes

## Open questions
- **Who decides a conflict?** SPEC.md doesn't say. Here an engineer does, once for the whole group,
  and each lead then approves or doesn't.
- **What if a client edits a site after its wave, and the wave is reversed?** Here the edit is kept.
  If it conflicts with going back, the reversal waits for an engineer's decision.
- **Is a value still a customization once the standard has adopted it?** Here it isn't, so it
  follows the standard from then on. A deleted item is different: that's remembered.

## Rules that must always hold
1. My client's customization is never lost unless someone explicitly decides to drop it.
2. A customization follows its setting when the standard renames it.
3. An item that my client deleted doesn't come back unless someone decides that it should.
4. A site with no customizations ends up exactly equal to the new standard.
5. No wave changes my site unless I, its lead, approved exactly that result.
6. A wave is committed or reversed for all of its sites or for none, and reversing it gives back
   what each site had, plus any edits made since.
7. No other lead can see or change my sites.
