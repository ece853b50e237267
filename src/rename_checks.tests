import ./samples { config, renamed }

fn refusal(written: [(Text, Text)]) -> Text {
  previous = config(`{"a":1,"b":1,"m":[{"id":"i"}]}`)
  next = config(`{"c":1,"d":1,"n":[{"id":"j"}]}`)
  sent = written.map(((from, to)) => Written { from, to })
  _ = read_paths(sent, previous, next) catch e { return e.public_message() }
  "accepted"
}

test refusal {
  [("a", "c"), ("b", "d")] => "accepted"
  [("m[i]", "n[j]")]       => "accepted"
  [("c", "c")]             => "renames[0].from: isn't a setting or item of the previous standard"
  [("m[j]", "n[j]")]       => "renames[0].from: isn't a setting or item of the previous standard"
  [("m[i]", "c")]          => "renames[0].to: must be an item if `from` is, and otherwise a setting"
  [("a", "n[j]")]          => "renames[0].to: must be an item if `from` is, and otherwise a setting"
  [("a", "")]              => "renames[0].to: isn't a setting or item of the new standard"
  [("a", "b")]             => "renames[0].to: isn't a setting or item of the new standard"
  [("m[i]", "n[i]")]       => "renames[0].to: isn't a setting or item of the new standard"
  [("a", "c"), ("a", "d")] => "renames[1].from: is renamed twice"
  [("a", "c"), ("b", "c")] => "renames[1].to: is the new name of two settings or items"
}

// Returns the field at fault. Each rename is written as "in from to".
fn fault(written: [Text]) -> Text {
  previous = config(`{"g":{"m":[{"id":"a","n":1,"p":1}],"n":1},"m":[{"id":"b","n":1}],"v":1}`)
  next = config(`{"f":[{"id":"x","k":1,"q":1}],"g":{"k":1},"m":[{"id":"b","j":1,"k":1}]}`)
  sent = written.map(text => {
    [within, from, to] = text.words().list() else panic("a rename has three words")
    Written { within, from, to }
  })

  _ = read_fields(sent, renamed("g.m[a]>f[x]").paths, previous, next) catch e {
    return e.public_message().cut(':').0
  }

  "accepted"
}

test fault {
  ["g n k", "g p q", "m n k"] => "accepted"
  ["none n k"]                => "renames[0].in"
  ["v n k"]                   => "renames[0].in"
  ["m[b] n k"]                => "renames[0].in"
  ["m p k"]                   => "renames[0].from"
  ["g n j"]                   => "renames[0].to"
  ["m id k"]                  => "renames[0].from"
  ["m n id"]                  => "renames[0].to"
  ["m n n"]                   => "renames[0].to"
  ["m n k", "m n j"]          => "renames[1].from"
  ["g n k", "g.m n q"]        => "renames[1].from"
  ["g.m n k", "g n q"]        => "renames[1].from"
  ["g.m n k", "g p k"]        => "renames[1].to"
}
