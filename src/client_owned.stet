// The settings and items that belong to the clients, for which a standard only has placeholders.
import error
import ./paths { Path }
import ./renames
import ./tree { Node }

// Fails with 400 unless each is a path in `standard`.
pub fn read_all(written: [Text], standard: Node) -> List<Path> {
  var owned = List<Path>()
  for at, text in written {
    owned.push(
      renames.path_in(standard, text) else fail error.with_field(
        error.bad_request("isn't a setting or item of the new standard", code: "bad_path"),
        "client_owned[{at}]",
      )
    )
  }

  owned
}
