import ./samples { date, drive, drive_terms }

fn verdict(purchased: Str, today: Str, days: Days = 365) -> Verdict {
  drive_terms(days).check(drive("A1", purchased), date(today))
}

test "a term runs from the purchase date through its last day" {
  expect verdict("2026-03-01", "2026-02-28") == :refused(:not_yet_bought)
  expect verdict("2026-03-01", "2026-03-01") == :covered(365)
  expect verdict("2026-03-01", "2027-03-01") == :covered(0)
  expect verdict("2026-03-01", "2027-03-02") == :refused(:expired(1))
}

test "a leap day counts as a day" {
  expect verdict("2027-03-01", "2028-02-29") == :covered(0)
  expect verdict("2027-03-01", "2028-03-01") == :refused(:expired(1))
}

test "the shortest and longest terms, and the furthest dates" {
  expect verdict("2026-03-01", "2026-03-01", days: 0) == :covered(0)
  expect verdict("2026-03-01", "2026-03-02", days: 0) == :refused(:expired(1))
  expect verdict("0000-01-01", "9999-12-31", days: Int.max_value()) is :covered(_)
  expect verdict("9999-12-31", "2026-03-01", days: Int.max_value()) == :refused(:not_yet_bought)
}

test "a part number has to be listed, and a failure code not excluded" {
  today = date("2027-03-01")
  expect drive_terms().check(Part { ..drive("A1"), part_number: "HD-4" }, today)
    == :refused(:unlisted_part)
  expect drive_terms().check(Part { ..drive("A1"), failure_code: "DROPPED" }, today)
    == :refused(:excluded_failure)
}
