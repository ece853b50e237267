// All that a site has, apart from its version and its lead.
import ./deletions
import ./paths { Path }
import ./renames { Renaming }
import ./retries { Retry }
import ./tree { Node }

// What a client has: its configuration, the settings and items that it has deleted, and what
// reversals have left for each of the versions after its own.
pub data Content { config: Node, deleted: List<Path> = [], retries: List<Retry> = [] }

// It has no customizations, and remembers no deletions.
pub fn Content.is_plain(self, standard: Node) -> Bool {
  @config == standard and @deleted.is_empty() and @retries.all(retry => retry.deleted.is_empty())
}

// With those that only a later version has a path for, unless the site has something else there.
pub fn Content.all_deleted(self) -> List<Path> {
  deletions.still_absent(@deleted + retries.deleted(@retries), @config)
}

pub fn Content.edited(self, take config: Node) -> Content {
  Content { deleted: deletions.after_edit(@deleted, @config, config), config, retries: @retries }
}

// Those of the renames of each later version that are to be made in this site.
pub fn Content.renamings(self, take all: List<Renaming>) -> List<Renaming> {
  for at, retry in @retries.first_items(all.size) { all[at] = retry.apply_to(all[at]) }
  all
}
