// The routes for client sites and their customizations.
import error
import format
import json { Json, RawJson }
import server/http { Created, Reply, Request, Response, SignedIn, Staff }
import server/private_rows { Private }
import server/verbs { Verbs }
import ./access { Found, Viewer }
import ./contents { Content }
import ./deletions
import ./differences { Difference }
import ./paths
import ./retries
import ./state { database, pack, Site, State }
import ./tree { Node }
import ./tree_json

pub fn add_routes(edit router: http.Router<Text>) {
  router.read("GET /sites", list)
  router.read("GET /sites/:name", show)
  router.write("PUT /sites/:name/lead", reassign)

  // There's room for the largest standard, and as much again of the client's own.
  router.with(http.Options { max_body: 512 << 10 }, group => {
    group.write("POST /sites", create)
    group.write("PUT /sites/:name/config", customize)
  })
}

// Saves `found`, with whatever was changed in it, as the site's next revision.
pub fn save(edit state: State, edit found: Found) {
  found.site.revision += 1
  state.sites.put(found.name, Private(found.lead, found.site))
}

pub data Summary is Json { name: Text, lead: Text, version: Int, revision: Int }

fn summary(found: Found) -> Summary {
  Summary {
    name: found.name,
    lead: found.lead,
    version: found.site.version,
    revision: found.site.revision,
  }
}

type Name = Text
  where 1 <= it.size <= 64 and it.bytes.all(byte => byte is 'a'..='z' | '0'..='9' | '-'),
    "must be 1 to 64 lower-case letters, digits and hyphens"

// `version` is the standard that the site was built from. Without a `config`, it's a plain copy.
data NewSite is Json { name: Name, lead: Text, version: Int, config: json.Tree? }

fn create(caller: Staff<Text>, request: Request, new: NewSite) -> Response {
  config = new.config.map(source => tree_json.read_config(source))
  database.write(request, caller, (state, tx) => {
    access.check_can_lead(tx, new.lead)
    standard = error.check_field("version", state.standards.get(new.version), "isn't a standard")
    if state.sites.has(new.name) { fail error.conflict("A site has that name.", code: "taken") }

    plain = Content { config: standard.config.value }
    content = pack(if config is some(own) { plain.edited(own) } else { plain })
    site = Site { revision: 0, version: new.version, content }
    var found = Found { name: new.name, lead: new.lead, site }
    save(edit state, edit found)
    Created(summary(found)).respond()
  })
}

// `revision` is the one that the edit started from, so that it can't overwrite a later one.
// `forget_deleted` has the site forget each deleted setting or item that its standard doesn't have.
data Edit is Json { revision: Int, config: json.Tree, forget_deleted: Bool = false }

fn customize(caller: SignedIn<Text>, request: Request, name: Str, sent: Edit) -> Response {
  config = tree_json.read_config(sent.config)
  database.write(request, caller, (state, tx) => {
    var found = site_to_edit(state, access.writer_for(tx), name, sent.revision)
    (standard, saved) = (state.config_of(found.site.version), found.site.content)
    edited = if sent.forget_deleted {
      Content {
        config: standard.value,
        retries: retries.without_deleted(saved.retries.value),
      }.edited(config)
    } else {
      saved.unpack(standard.value).edited(config)
    }

    // Forgetting may just list the same deletions in another order, which is no change.
    packed = pack(edited)
    if packed.config != saved.config
        or packed.retries != saved.retries
        or Set.of(edited.deleted) != Set.of(saved.unpack(standard.value).deleted) {
      found.site.content = packed
      save(edit state, edit found)
    }

    http.json_of(200, summary(found))
  })
}

pub fn site_to_edit(state: State, viewer: Viewer, name: Str, revision: Int) -> Found {
  found = access.site(state, viewer, name)
  if revision != found.site.revision {
    fail error.conflict("The site has changed since that revision.", code: "stale")
  }

  found
}

data NewLead is Json { lead: Text }

fn reassign(caller: Staff<Text>, request: Request, name: Str, new: NewLead) -> Response {
  database.write(request, caller, (state, tx) => {
    var found = access.site(state, access.writer_for(tx), name)
    access.check_can_lead(tx, new.lead)
    if new.lead != found.lead {
      found.lead = new.lead
      save(edit state, edit found)
    }

    http.json_of(200, summary(found))
  })
}

pub data Summaries is Json { sites: List<Summary> }

fn list(caller: SignedIn<Text>, request: Request) -> Summaries {
  database.read(request, state => summaries(state, access.viewer_for(caller)))
}

pub fn summaries(state: State, viewer: Viewer) -> Summaries {
  Summaries { sites: access.sites(state, viewer).map(summary) }
}

pub data SiteView is Json {
  summary: format.Flat<Summary>,
  config: RawJson,
  customizations: List<Difference>,
  deleted_items: List<Text>,
  deleted_settings: List<Text>,
}

fn show(caller: SignedIn<Text>, request: Request, name: Str) -> SiteView {
  database.read(request, state => view(state, access.viewer_for(caller), name))
}

pub fn view(state: State, viewer: Viewer, name: Str) -> SiteView {
  found = access.site(state, viewer, name)
  view_of(found, state.config_of(found.site.version).value)
}

fn view_of(found: Found, standard: Node) -> SiteView {
  content = found.site.content.unpack(standard)
  deleted = content.all_deleted()
  items = deleted.filter(path => paths.is_item(path))
  settings = deletions.outermost_settings(deleted)
  SiteView {
    summary: format.Flat(summary(found)),
    config: tree_json.raw(content.config),
    customizations: differences.between(standard, content.config),
    deleted_items: items.map(path => paths.format(path)),
    deleted_settings: settings.map(path => paths.format(path)).sorted(),
  }
}
