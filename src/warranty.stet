// Whether a vendor's warranty covers a part.
import json { Json }
import time { Date }
import ./parts { Code, Part }

pub type Days = Int where it >= 0

pub data Terms {
  days: Map<Code, Days>,  // the length of the term, for each of the vendor's part numbers
  excluded_failures: List<Code> = [],
}

pub Terms is Json

pub type Refusal = unlisted_part | excluded_failure | not_yet_bought | expired(days_ago: Int)

pub Refusal is Shown {
  fn text(self) -> Text {
    match self {
      :unlisted_part => "no vendor's warranty lists this part number"
      :excluded_failure => "the warranty excludes this failure code"
      :not_yet_bought => "the purchase date is in the future"
      :expired(days_ago) => "the warranty ended {days_ago.with_noun("day", "days")} ago"
    }
  }
}

pub type Verdict = covered(days_left: Int) | refused(Refusal)

pub fn Terms.check(self, part: Part, today: Date) -> Verdict {
  claim (result is :covered(_)) == @covers(part, today)

  // The reason for a refusal is true, and so is the number of days.
  claim match result {
    :covered(days_left) => @last_day(part) == today.day_number() + days_left
    :refused(:expired(days_ago)) =>
      days_ago > 0 and @last_day(part) == today.day_number() - days_ago
    :refused(:not_yet_bought) => part.purchased.day_number() > today.day_number()
    :refused(:excluded_failure) => @excluded_failures.has(part.failure_code)
    :refused(:unlisted_part) => not @days.has(part.part_number)
  }

  term = @days.get(part.part_number) else return :refused(:unlisted_part)
  age = time.days_between(part.purchased, today)
  if age < 0 { return :refused(:not_yet_bought) }
  if age > term { return :refused(:expired(age - term)) }
  if @excluded_failures.has(part.failure_code) { return :refused(:excluded_failure) }
  :covered(term - age)
}

// The purchase date is day 0 of the term, and the term's last day is covered.
pub spec fn Terms.covers(self, part: Part, today: Date) -> Bool {
  bought = Int(part.purchased.day_number())
  @days.get(part.part_number) is some(term)
    and bought <= today.day_number() <= bought + term
    and not @excluded_failures.has(part.failure_code)
}

spec fn Terms.last_day(self, part: Part) -> Int? {
  Int(part.purchased.day_number()) + try @days.get(part.part_number)
}
