// Values that several modules' tests use.
import time { Date }
import ./parts { Code, Part }
import ./portal { ClaimNumber }
import ./vendors { Vendor }
import ./warranty

pub fn code(text: Str) -> Code { parts.parse_code(text) else panic("that's a code") }

pub fn date(text: Str) -> Date { Date.read(text) else panic("that's a date") }

pub fn number_of(text: Str) -> ClaimNumber { ClaimNumber.read(text) else panic("that isn't blank") }

pub fn drive(serial: Code, purchased: Str = "2026-06-01") -> Part {
  Part { serial, part_number: "HD-4T", failure_code: "E12", purchased: date(purchased) }
}

pub fn drive_terms(days: warranty.Days = 365) -> warranty.Terms {
  warranty.Terms { days: Map.of_pairs([("HD-4T", days)]), excluded_failures: ["DROPPED"] }
}

pub fn acme(requests_per_minute: vendors.Count = 3) -> Vendor {
  Vendor {
    name: "acme",
    portal: "http://portal:80",
    requests_per_minute,
    parts_per_claim: 2,
    settle_seconds: 30,
    warranty: drive_terms(),
  }
}
