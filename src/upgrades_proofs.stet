// The terms and lemmas behind `upgrade`'s claims.
part of upgrades

// A value that's still the client's after the renames outlasts the merge and the conflicts over
// what's `returning`.
proof fn through_merge(
  renamed: Pair,
  settled: Node,
  standard: Node,
  merged: Node?,
  config: Node,
  place: Path,
  raised: [Raised],
  returning: [Raised],
  decisions: Decisions,
) {
  require pairs.is_old_or_standard(renamed.base, settled, standard, place)
  require merging.keeps(settled, renamed.site, merged, [], place, raised, decisions)
  require merging.agrees(renamed.site, standard, merged, place)
  require merged is some(root) and deletions.spares(renamed.site, root, config, place)
  claim if own_value(renamed.base, renamed.site, place) is some(value) {
    value_at(config, place) == value
      or is_overruled(place, renamed.raised + raised + returning, decisions)
  }
}

// Either none of the first `versions` renames a setting, or its name starts with one's new name.
proof fn last_rename(names: [Path], renamings: [Renaming], versions: Int) {
  require is_one_setting(names, renamings) and 0 <= versions <= renamings.size
  claim (names[versions] == names[0]
      and every i in 0..versions { renames.is_untouched(renamings[i].paths, names[0]) })
    or any i in 0..versions {
      any rename in renamings[i].paths {
        rename.from.is_prefix_of(names[i]) and rename.to.is_prefix_of(names[versions])
      }
    }

  if versions > 0 { last_rename(names, renamings, versions - 1) }
}

// A setting that's left out with a revived one came by a rename that the conflict names.
proof fn refusal_names_it(
  base: Node,
  site: Node,
  renamings: [Renaming],
  names: [Path],
  revived: Revived,
  raised: [Raised],
  decisions: Decisions,
) {
  require is_one_setting(names, renamings)
  require every renaming in renamings { is_apart(renaming.fields, names[0]) }
  require every place, sources in revived {
    tracked_deletions.is_revived(place, sources, base, site, renamings)
  }

  require deletions.is_refused(names[renamings.size], revived, raised, decisions)
  claim own_value(base, site, names[0]) is none or is_given_up(names, raised, decisions)

  last_rename(names, renamings, renamings.size)
  prove every place: Path {
    if place.is_prefix_of(names[0])
        and (found_at(site, place) is none or found_at(site, place) == found_at(base, place)) {
      own_value(base, site, names[0]) is none
    }
  } by {
    tree.found_in_parts(site, place, names[0])
    tree.found_in_parts(base, place, names[0])
    tree.equal_values(found_at(site, place), found_at(base, place), names[0][place.size..])
  }
}
