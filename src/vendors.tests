import ./samples { acme }

// Two vendors that have only their portals in common, if anything.
fn two_vendors(first: Setting, second: Setting) -> List<Vendor> {
  no_terms = warranty.Terms { days: Map() }
  [
    Vendor { ..acme(), portal: first },
    Vendor { ..acme(), name: "bolt", portal: second, warranty: no_terms },
  ]
}

test "two vendors can't share a portal by spelling its address differently" {
  other: Setting = each("http://RMA.example", "http://rma.example:80")
  expect check_all(two_vendors("http://rma.example", other)) fails error.Error { .. }
}
