// How a filed part's claim ends.
import json { Json }
import ./parts { Code }

pub type Money = Decimal(2)
pub type Credit = Money where 0 <= it <= 999_999_999.99
pub type Reason = Text where not it.is_blank(), "can't be blank"

pub type Outcome = credited(Credit) | replaced(Code) | denied(Reason) | dropped(Reason)
pub Outcome is Json

pub Outcome is Shown {
  fn text(self) -> Text {
    match self {
      :credited(amount) => "credited {amount}"
      :replaced(serial) => "replaced {serial}"
      :denied(reason) => "denied {reason}"
      :dropped(reason) => "dropped {reason}"
    }
  }
}

pub table Invalid | message: Str {
  outcome         | "an outcome must be credited, replaced, denied or dropped"
  amount          | "an amount must be one to nine digits, a point and two more"
  serial          | "a serial must be ASCII, with no spaces"
  reason          | "a reason can't be blank"
}

pub Invalid is Shown {
  fn text(self) -> Text { @message }
}

// Reads an outcome as a technician types it, or as a portal sends it.
pub fn parse(name: Str, detail: Str) -> Outcome {
  claim if succeeds { spells(name, detail, result) }

  match name {
    "credited" => :credited(parse_credit(detail) else fail Invalid.amount)
    "replaced" => :replaced(parts.parse_code(detail) else fail Invalid.serial)
    "denied" => :denied(Reason.of(detail) else fail Invalid.reason)
    "dropped" => :dropped(Reason.of(detail) else fail Invalid.reason)
    else => fail Invalid.outcome
  }
}

pub spec fn spells(name: Str, detail: Str, outcome: Outcome) -> Bool {
  match outcome {
    :credited(amount) => name == "credited" and parse_credit(detail) == amount
    :replaced(serial) => name == "replaced" and parts.spells(detail, serial)
    :denied(reason) => name == "denied" and reason == detail
    :dropped(reason) => name == "dropped" and reason == detail
  }
}

fn parse_credit(text: Str) -> Credit? {
  (whole, some(cents)) = text.cut('.') else return none
  if whole.size > 9 or cents.size != 2 { return none }
  Money.units(100 * Int(try whole.parse_digits(10)) + Int(try cents.parse_digits(10)))
}
