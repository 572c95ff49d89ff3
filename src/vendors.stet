// The vendors file: where each vendor's portal is, what it allows, and the vendor's warranty terms.
import error
import json { Json }
import settings
import system { Setting }
import web
import ./parts { Code, Part }
import ./warranty

// A name also names the vendor's files in the data folder.
pub type Name = Text where is_name(it), "must be lower-case letters, digits and dashes"

fn is_name(text: Str) -> Bool {
  not text.is_empty() and text.bytes.all(byte => byte is 'a'..='z' | '0'..='9' | '-')
}

pub type Count = Int where 1 <= it <= 0x7fff_ffff  // The top is the most that a limiter can count.
pub type Seconds = Int where it >= 1
pub type Term = Int where 0 <= it <= 36500  // in days

pub const default_term: Term = 30

pub data Vendor {
  name: Name,
  portal: Setting,
  requests_per_minute: Count,
  parts_per_claim: Count,
  timeout_seconds: Seconds = 10,
  // How long after a request's timeout the portal may still act on it, or its search may still miss
  // what it did.
  settle_seconds: Seconds = 60,
  warranty: warranty.Terms,
  ship_days: Term = default_term,    // from a part's claim date
  answer_days: Term = default_term,  // from its shipping
}

pub Vendor is Json

pub fn Vendor.site(self) -> web.Site {
  url = settings.parse_url(@portal) else fail error.other("{@name}'s portal isn't an HTTP address")
  web.site(url)
}

// Where a portal is, however its address is spelled, and whether or not it's reached over TLS.
data Location { host: Text, unusual_port: Int?, path: Text }

fn Vendor.location(self) -> Location {
  target = @site().destination() else panic("a site that's made from a URL has a host")
  usual_port = if target.tls { 443 } else { 80 }
  path = target.path_and_query.cut('?').0.trim_chars("/")
  Location {
    host: target.host.lower_ascii().trim_suffix("."),
    unusual_port: if Int(target.port) == usual_port { none } else { Int(target.port) },
    path: path.percent_decode() else path,
  }
}

// Fails unless each portal has one limiter, and each part one vendor.
pub fn check_all(vendors: [Vendor]) {
  var names = Set<Name>(), portals = Set<Location>(), part_numbers = Set<Code>()
  for vendor in vendors {
    location = vendor.location()
    if not names.add(vendor.name) { fail error.other("two vendors are named {vendor.name}") }
    if not portals.add(location) {
      fail error.other("another vendor has the portal of {vendor.name}")
    }

    for part_number, _ in vendor.warranty.days {
      if not part_numbers.add(part_number) { fail error.other("two vendors list {part_number}") }
    }
  }
}

pub fn vendor_of(vendors: [Vendor], part: Part) -> read Vendor? {
  claim (result is none)
    == every vendor in vendors { not vendor.warranty.days.has(part.part_number) }
  claim if result is some(vendor) { vendor.warranty.days.has(part.part_number) }

  vendors.first_where(vendor => vendor.warranty.days.has(part.part_number))
}
