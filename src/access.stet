// Who may do what with a site. Engineers work with every site, and a lead only with their own.
// A route that's just for engineers takes `Staff`.
import error
import server/http
import server/private_rows { Private }
import server/saved_state { Tx }
import ./state { engineer_role, Site, State }

// Who is asking. The fields are private, so that handlers can't test a role themselves.
pub check Viewer { id: Text, is_engineer: Bool }

pub fn viewer_for(caller: http.SignedIn<Text>) -> Viewer {
  claim result.id == caller.id and result.is_engineer == (caller.role >= engineer_role)

  Viewer { id: caller.id, is_engineer: caller.role >= engineer_role }
}

pub fn engineer(caller: http.Staff<Text>) -> Viewer {
  claim result.id == caller.id and result.is_engineer == (caller.role >= engineer_role)

  Viewer { id: caller.id, is_engineer: caller.role >= engineer_role }
}

// Who a change is for.
pub fn writer_for(tx: Tx) -> Viewer {
  claim result.id == tx.user_id and result.is_engineer == (tx.role >= engineer_role)

  Viewer { id: tx.user_id, is_engineer: tx.role >= engineer_role }
}

pub spec fn is_lead(viewer: Viewer, id: Text) -> Bool { not viewer.is_engineer and viewer.id == id }

// A site that the viewer may see. `lead` is a member's id.
pub data Found { name: Text, lead: Text, site: Site }

pub fn read_site(viewer: Viewer, name: Str, stored: Private<Site>) -> Found? {
  claim (result is not none) == (viewer.is_engineer or stored.owner == viewer.id)

  reader = private_rows.read_as(if viewer.is_engineer { stored.owner } else { viewer.id })
  Found { name, lead: stored.owner, site: try stored.read(reader) }
}

// Another lead's site gets 404, as if it didn't exist.
pub fn site(state: State, viewer: Viewer, name: Str) -> Found {
  error.found(read_site(viewer, name, error.found(state.sites.get(name))))
}

// The same, for what even an engineer may not do in a lead's place.
pub fn own_site(state: State, viewer: Viewer, name: Str) -> Found {
  claim if succeeds { result.lead == viewer.id }

  found = site(state, viewer, name)
  if found.lead != viewer.id {
    fail error.forbidden("Only the site's lead may.", code: "not_lead")
  }

  found
}

// `listed` has each site that the viewer may see and no other, in the order of their names.
pub spec fn lists_visible(state: State, viewer: Viewer, listed: [Found]) -> Bool {
  listed.strictly_sorted((a, b) => a.name < b.name)
    and (every found in listed {
      state.sites.row(found.name) is some(stored)
        and identical(read_site(viewer, found.name, stored), some(found))
    })
    and every name: Text {
      if state.sites.row(name) is some(stored)
          and (viewer.is_engineer or stored.owner == viewer.id) {
        any found in listed { found.name == name }
      }
    }
}

// All that the viewer may see, by name.
pub fn sites(state: State, viewer: Viewer) -> List<Found> {
  claim lists_visible(state, viewer, result)

  state.sites.all().filter_map(row => read_site(viewer, row.key(), row.value()))
}

// Engineers can't be leads, so that whoever commits a site isn't the one who approved it.
pub fn check_can_lead(tx: Tx, member_id: Str) {
  if tx.members.get(member_id) is some(member)
      and not member.disabled
      and member.role < engineer_role {
    return
  }

  fail error.with_field(error.bad_request("must be the id of an active lead"), "lead")
}
