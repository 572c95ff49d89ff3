import ./samples { acme }

// Two vendors that have only their portals in common, if anything.
fn two_vendors(first: Setting, second: Setting) -> List<Vendor> {
  no_terms = warranty.Terms { days: Map() }
  [
    Vendor { ..acme(), portal: first },
    Vendor { ..acme(), name: "bolt", portal: second, warranty: no_terms },
  ]
}

test "two vendors can't share a portal by spelling its address differently" {
  other: Setting = each("http://RMA.example", "http://rma.example:80")
  expect check_all(two_vendors("http://rma.example", other)) fails error.Error { .. }
}

// An address, from parts that say which portal it is, and parts that only say how it's spelled.
data Address { place: Place, spelling: Spelling }
data Place { is_other_host: Bool, is_other_port: Bool, is_other_path: Bool }

data Spelling {
  is_https: Bool,
  has_capitals: Bool,
  has_final_dot: Bool,
  has_padded_port: Bool,
  has_escape: Bool,
  has_final_slash: Bool,
}

fn Address.setting(self) -> Setting {
  Address { place, spelling } = self
  var host: Text = if place.is_other_host { "rma.test" } else { "rma.example" }
  if spelling.has_capitals { host = host.upper_ascii() }
  if spelling.has_final_dot { host.add(".") }

  (scheme, usual_port) = if spelling.is_https { ("https", 443) } else { ("http", 80) }
  number = if place.is_other_port { 8301 } else { usual_port }
  if spelling.has_padded_port {
    host.add(":0{number}")
  } else if place.is_other_port {
    host.add(":{number}")
  }

  var path: Text = if place.is_other_path { "/api/V1" } else { "/api/v1" }
  if spelling.has_escape { path = path.replace("a", "%61") }
  if spelling.has_final_slash { path.add("/") }
  system.any_setting("{scheme}://{host}{path}")
}

test "two vendors are turned away just if they have the same portal" (
  first: Address,
  second: Address,
) {
  other = Address { ..second, place: each(first.place, second.place) }
  both = two_vendors(first.setting(), other.setting())
  if first.place == other.place {
    expect check_all(both) fails error.Error(e) and "{e}".contains("another vendor has the portal")
  } else {
    check_all(both)
  }
}
