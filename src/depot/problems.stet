// Why the queue turns away a technician's change, and how that's worded.
part of depot

pub type Problem =
  | already_scanned(Code)
  | replaces_older(serial: Code, purchased: Date)
  | not_scanned(Code)
  | claimed(Code)
  | nothing_to_ship(vendor: Text, claim_number: Text)
  | not_filed(Code)
  | already_closed(Code)
  | before_claim(serial: Code, claim_date: Date)
  | already_filed(Code)
  | in_doubt(serial: Code, vendor: Name)
  | not_covered(part: Part, date: Date, refusal: Refusal)

pub Problem is Shown {
  fn text(self) -> Text {
    match self {
      :already_scanned(serial) => "{serial} has already been scanned"
      :replaces_older(serial, purchased) =>
        "{serial} is a replacement, so its warranty runs from {purchased}"
      :not_scanned(serial) => "{serial} isn't in the queue"
      :claimed(serial) => "{serial} has been sent to its vendor, so it has to stay in the queue"
      :nothing_to_ship(vendor, number) => "{vendor} claim {number} has no parts to ship"
      :not_filed(serial) => "{serial} hasn't been filed"
      :already_closed(serial) => "{serial} has already been closed"
      :before_claim(serial, claim_date) => "{serial} wasn't claimed until {claim_date}"
      :already_filed(serial) => "{serial} already has a claim number"
      :in_doubt(serial, vendor) =>
        "{serial} was sent to {vendor} and may already have a claim, so run `file` to find out"
      :not_covered(part, date, refusal) => {
        // A refusal's own words take its date for today.
        why = match refusal {
          :not_yet_bought => "it wasn't bought until {part.purchased}"
          :expired(days) => "the warranty had ended {days.with_noun("day", "days")} earlier"
          :unlisted_part | :excluded_failure => refusal.text()
        }

        "{part.serial} wasn't covered on {date}: {why}"
      }
    }
  }
}
