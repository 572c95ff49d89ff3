expect section("Credit", [["acme", "7.05"], ["b", "1.00"]])
  == "Credit: 2\n  acme  7.05\n  b     1.00\n"

expect as_shown("\u{200f} R\u{1b}1") == "R\u{fffd}1"

test "a section shows any cell as as_shown says, whatever is above it" (cell: Text, above: Text) {
  row = section("Title", [["<", above, ">"], ["<", cell, ">"]]).lines()[2]
  expect row.trim_prefix("  <").trim_suffix(">").trim() == as_shown(cell)
}
