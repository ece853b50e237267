// The stored data, and the rules that every change to it has to pass.
import codec
import sha256
import server/private_rows { Private }
import server/saved_state { Tx }
import server/store
import ./conflicts { Choice, Decisions }
import ./contents { Content }
import ./deletions
import ./field_renames { FieldRename, Fields }
import ./legs { Leg }
import ./paths { Path }
import ./renames { Rename, Renaming }
import ./retries { Retry }
import ./tree { Node }
import ./tree_json

// A member with this role is an engineer. Every other member is an account lead.
pub const engineer_role = 1

// `renames` lead here from the standard before this one, along with `field_renames`, which are in
// the order of their positions among all that were submitted. `client_owned` is as submitted.
pub data Standard {
  config: Frozen<Node>,
  renames: List<Rename>,
  submitted_by: Text,
  submitted_at: Moment,
  field_renames: Map<Int, FieldRename> = Map(),
  client_owned: List<Path> = [],
}

pub fn Standard.renaming(self) -> Renaming {
  Renaming { paths: @renames, fields: Fields(@field_renames.values()) }
}

// A site's Content as it's stored. As a tree it would take some twenty times the memory, in the
// site and twice more for every wave. `config` is canonical JSON, so equal texts are equal trees.
// Its parts are frozen, so that a wave's copies don't count toward one request's memory.
// `lists_settings` is false for one that was saved when `deleted` only had items.
pub data Packed {
  config: Frozen<Text>,
  deleted: Frozen<List<Path>>,
  lists_settings: Bool = false,
  retries: Frozen<List<Retry>> = Frozen.of([]),
}

pub fn pack(content: Content) -> Packed {
  Packed {
    config: Frozen.of(tree_json.text(content.config)),
    deleted: Frozen.of(content.deleted),
    lists_settings: true,
    retries: Frozen.of(content.retries),
  }
}

pub fn Packed.tree(self) -> Node { tree_json.read_saved(@config.value) }

// `standard` is the one that the site was on when this was saved.
pub fn Packed.unpack(self, standard: Node) -> Content {
  var content = Content { config: @tree(), deleted: @deleted.value, retries: @retries.value }
  if not @lists_settings {
    content.deleted += deletions.settings_lacked(content.config, standard)
  }

  content
}

// `version` is the standard that the site is on. `revision` goes up with every change to the site.
pub data Site { revision: Int, version: Int, content: Packed }

pub data Decision { choice: Choice, by: Text, at: Moment }

// An approval is of one result for one revision of a site, which its fingerprint stands for.
pub data Approval { fingerprint: Text, by: Text, at: Moment }

pub fn fingerprint(name: Str, revision: Int, version: Int, content: Packed) -> Text {
  codec.hex(sha256.sha256("{name} {revision} {version} {content.config.value}"))
}

pub data Wave { version: Int, sites: List<Text>, by: Text, at: Moment, reversal: Reversal? = none }

// `decisions` settled the conflicts between going back and the edits made since the wave.
pub data Reversal { by: Text, at: Moment, decisions: Decisions }

// What a wave did to one site. `skipped` and `detours` are how its legs are stored, by version.
// Those can't be worked out later, since a decision may be changed. Use `Move.legs` to read them.
pub data Move {
  from_version: Int,
  before: Packed,
  after: Packed,
  approved_by: Text,
  skipped: List<List<Rename>> = [],
  detours: Frozen<List<Detour>> = Frozen.of([]),
}

pub data Detour { ahead: List<Rename> = [], spared: Set<Text> = Set() }

pub fn Move.new(
  from_version: Int,
  before: Packed,
  after: Packed,
  approved_by: Text,
  legs: [Leg],
) -> Move {
  detours = legs.map(leg => Detour { ahead: leg.ahead, spared: leg.spared })
  skipped = legs.map(leg => leg.skipped)
  Move { from_version, before, after, approved_by, skipped, detours: Frozen.of(detours) }
}

// The wave's legs, given its `renamings`. An older release may have saved either list empty, and
// then the wave is taken to have made every rename as it's written.
pub fn Move.legs(self, take renamings: List<Renaming>) -> List<Leg> {
  var legs = List<Leg>()
  for at, renaming in take renamings {
    (skipped, detour) = (@skipped.get(at) else [], @detours.value.get(at) else Detour {})
    legs.push(Leg { renaming, ahead: detour.ahead, skipped, spared: detour.spared })
  }

  legs
}

pub type State {
  pub standards: store.Table<Int, Standard> = store.Table(),  // by version
  pub last_version: Int = 0,
  pub sites: store.Table<Text, Private<Site>> = store.Table(),  // by name, and owned by their lead
  pub decisions: store.Table<(Int, Text), Decision> = store.Table(),  // by version and conflict
  pub approvals: store.Table<(Int, Text), Approval> = store.Table(),  // by version and site
  pub waves: store.Table<Int, Wave> = store.Table(),  // numbered from 1
  pub moves: store.Table<(Int, Text), Move> = store.Table(),  // by wave and site
}

pub State is store.Tables

pub const database = saved_state.Database<State>.new()

pub fn State.latest_version(self) -> Int? { @standards.all().reversed().limit(1).keys().first() }

// For a version that a stored row names, or that the caller has already found.
pub fn State.config_of(self, version: Int) -> Frozen<Node> {
  @standards.read(version, standard => standard.config) else panic("the standard exists")
}

pub fn State.remove_approvals_by(edit self, member_id: Str) {
  for (key, approval) in @approvals.all().to_list() {
    if approval.by == member_id { @approvals.remove(key) }
  }
}

pub State is saved_state.Stored {
  keeps_members = true

  fn rules(before: State, after: State, edit tx: Tx) {
    // A new table won't compile until it's listed here.
    State { standards, last_version: _, sites, decisions, approvals, waves, moves } = after
    is_engineer = tx.role >= engineer_role

    by_engineer = standards.all_changes(before.standards, (_, _, _) => is_engineer)
    kept_by_engineer = tx.keeps_rule("only an engineer changes the standards", by_engineer)
    proved require kept_by_engineer

    fixed = standards.all_changes(before.standards, (_, was, now) => was is none or now is none)
    kept_fixed = tx.keeps_rule("a submitted standard is never edited", fixed)
    proved require kept_fixed

    // A site's merge needs its starting version, and the renames of every version after that.
    unneeded = standards.all_changes(before.standards, (version, _, now) => {
      now is not none
        or (before.latest_version() == version and sites.all().values().all(row => {
          row.read(private_rows.read_as(row.owner))?.version != version
        }))
    })

    tx.guard_rule("only the latest standard is withdrawn, and only if no site is on it", unneeded)

    by_own_lead = sites.all_changes(before.sites, (_, was, now) => {
      is_engineer or (was?.owner == tx.user_id and now?.owner == tx.user_id)
    })

    kept_by_own_lead = tx.keeps_rule("a lead only edits their own sites", by_own_lead)
    proved require kept_by_own_lead

    counted = sites.all_changes(before.sites, (_, was, now) => {
      old_site = was?.read(private_rows.read_as(was?.owner else "")) else return true
      now is some(row)
        and row.read(private_rows.read_as(row.owner))?.revision == old_site.revision + 1
    })

    tx.guard_rule("each change to a site takes its next revision", counted)

    decided_by_engineer = decisions.all_changes(before.decisions, (_, _, _) => is_engineer)
    kept_decided_by_engineer =
      tx.keeps_rule("only an engineer decides a conflict", decided_by_engineer)
    proved require kept_decided_by_engineer

    approved_by_lead = approvals.all_changes(before.approvals, ((_, name), _, now) => {
      is_lead = before.sites.get(name)?.owner == tx.user_id
      if now is some(approval) {
        is_lead and approval.by == tx.user_id
      } else {
        is_lead or is_engineer
      }
    })

    kept_approved_by_lead = tx.keeps_rule("only its lead approves a site", approved_by_lead)
    proved require kept_approved_by_lead

    as_approved = sites.all_changes(before.sites, (name, was, now) => {
      (some(old_row), some(new_row)) = (was, now) else return true
      old_site = old_row.read(private_rows.read_as(old_row.owner)) else return false
      site = new_row.read(private_rows.read_as(new_row.owner)) else return false
      if site.version <= old_site.version { return is_engineer or site.version == old_site.version }
      approval = before.approvals.get((site.version, name)) else return false
      is_engineer
        and approval.by == old_row.owner
        and approval.fingerprint == fingerprint(name, old_site.revision, site.version, site.content)
    })

    tx.guard_rule("a site only gets a new standard as its lead approved it", as_approved)

    whole = waves.all_changes(before.waves, (number, _, now) => {
      wave = now else return false
      is_engineer and wave.sites.all(name => {
        row = sites.get(name) else return false
        move = moves.get((number, name)) else return false
        expected = if wave.reversal is none { wave.version } else { move.from_version }
        row.read(private_rows.read_as(row.owner))?.version == expected
      })
    })

    tx.guard_rule("a wave moves all of its sites", whole)
    tx.guard_rule(
      "what a wave did is never forgotten",
      moves.all_old_rows(before.moves, _ => false),
    )

    tx.guard_rule(
      "there are at most 500 sites",
      sites.size() <= 500,
      message: "There are too many sites.",
    )
  }
}
