// What can be asked of one vendor's portal.
import tasks
import ./layout
import ./parts { Code, Part }

// The spaces, tabs and line ends around a number don't count. They're dropped as it's read, from a
// portal or from a saved queue.
pub type ClaimNumber = distinct Text where is_bare(Str(it))

fn is_bare(text: Str) -> Bool { not text.is_blank() and text == text.trim() }

pub ClaimNumber is Shown, FromText {
  misfit = "can't be blank"
  fn text(self) -> Text { Text(self) }
  fn read(text: Str) -> ClaimNumber? { ClaimNumber.of(text.trim()) }
}

// Whether the text is this number, either as it is or as the tables of `claims` show it.
pub fn ClaimNumber.is_called(self, text: Str) -> Bool {
  Str(self) == text or layout.as_shown(@text()) == text
}

// Why a request didn't do its job.
pub data Trouble { kind: TroubleKind, message: Text }

// The column says whether one of the parts in the request may be the cause.
pub table TroubleKind | suspects_parts: Bool {
  told_to_wait        | false  // The portal asked us to come back later.
  long_wait           | false  // We sent nothing, since that wait is too long for a run.
  unavailable         | false  // It was busy or out of reach, which may pass.
  failed              | true   // It gave an error or no usable answer, which may pass.
  rejected            | true   // It would turn the same request away again.
  stopped             | false  // Nothing that this run could send would do any better.
}

pub Trouble is Shown {
  fn text(self) -> Text { @message }
}

// One serial of one claim in the portal's list.
pub data Listed { serial: Text, claim_number: ClaimNumber }

// Some of the portal's list, in its order, and the cursor for the rest if there's more.
pub data Page { listed: List<Listed>, next: Text? }

// What the portal says has become of one part. A field is none if it's missing, or isn't text.
pub data PartStatus { serial: Text, outcome: Text?, detail: Text? }

// Serials in the portal's answers have been through `parts.normalize`. Each request waits for its
// turn, and is sent at most once.
pub port Portal {
  // Waits until no earlier request can still take effect, or be missed by a search.
  settle() within forever -> settled | trouble(Trouble)

  // Waits until the next request would be sent at once, and until any gap that the portal wants
  // between requests is over. Use it where the request before would be wasted if this one came
  // early.
  wait_for_gap_and_turn() within forever -> ready | trouble(Trouble)

  // Finds the claim of each of these serials that has one. It may miss one that the portal spells
  // oddly, but only if it finds another. If the portal returns claims, and none has any of these
  // serials as we spell them, the answer is `respelled`, with the first of those claims.
  search(serials: [Code]) within forever
    -> found(Map<Text, ClaimNumber>) | respelled(ClaimNumber) | trouble(Trouble)

  // Files one claim for all of these parts, or for none. A refusal has the reason for each part
  // that the portal objects to, and there's at least one.
  file(parts: [Part]) within forever
    -> filed(ClaimNumber) | refused(Map<Text, Text>) | not_filed(Trouble) | perhaps_filed(Trouble)

  // Returns a page of all the claims that the portal has. The first has no cursor.
  list(cursor: Str?) within forever -> page(Page) | trouble(Trouble)

  // Returns all that the portal lists for this claim, even if it repeats a serial.
  status(claim_number: ClaimNumber) within forever -> parts(List<PartStatus>) | trouble(Trouble)
}

// ## Calling the port
//
// Each operation has a function here, which fails with its trouble or if it's interrupted. The rest
// of the program calls these, and so sees only the portal's answers.

fn interrupted() -> Trouble {
  Trouble { kind: :stopped, message: "the work was interrupted" }
}

pub fn settle() {
  match Portal.settle() {
    :settled => {}
    :trouble(trouble) => fail trouble
    :timed_out | :canceled | :malformed => fail interrupted()
  }
}

pub fn wait_for_gap_and_turn() {
  match Portal.wait_for_gap_and_turn() {
    :ready => {}
    :trouble(trouble) => fail trouble
    :timed_out | :canceled | :malformed => fail interrupted()
  }
}

pub type SearchAnswer = found(Map<Text, ClaimNumber>) | respelled(ClaimNumber)

pub fn search(serials: [Code]) -> SearchAnswer {
  match Portal.search(serials) {
    :found(claims) => :found(claims)
    :respelled(number) => :respelled(number)
    :trouble(trouble) => fail trouble
    :timed_out | :canceled | :malformed => fail interrupted()
  }
}

// A claim's trouble is part of its answer, since the caller has to know whether it may be filed.
pub type ClaimAnswer =
  | filed(ClaimNumber)
  | refused(Map<Text, Text>)
  | not_filed(Trouble)
  | perhaps_filed(Trouble)

pub fn file(claimed: [Part]) -> ClaimAnswer {
  match Portal.file(claimed) {
    :filed(number) => :filed(number)
    :refused(reasons) => :refused(reasons)
    :not_filed(trouble) => :not_filed(trouble)
    :perhaps_filed(trouble) => :perhaps_filed(trouble)
    :timed_out | :canceled | :malformed => fail interrupted()
  }
}

fn read_page(cursor: Str?) -> Page {
  match Portal.list(cursor) {
    :page(page) => page
    :trouble(trouble) => fail trouble
    :timed_out | :canceled | :malformed => fail interrupted()
  }
}

pub fn status(claim_number: ClaimNumber) -> List<PartStatus> {
  match Portal.status(claim_number) {
    :parts(answer) => answer
    :trouble(trouble) => fail trouble
    :timed_out | :canceled | :malformed => fail interrupted()
  }
}

// ## Making several requests

// After this many failures in a row, or this many waits, the work is left to a later run.
const max_attempts = 5

// Repeats a step while it fails with trouble that may pass. The pacer adds the portal's own waits.
// A step that makes a different request after one is rejected can be repeated then too.
pub fn retrying<T: Owned, E>(
  even_if_rejected: Bool = false,
  step: fn() -> T fails Trouble | E,
) -> T {
  // It takes a few waits to learn a portal's gap, and they mustn't use up the tries.
  var failures = 0, waits = 0
  loop {
    return step() catch Trouble(trouble) {
      attempt = match trouble.kind {
        :long_wait | :stopped => fail trouble
        :rejected if not even_if_rejected => fail trouble
        :told_to_wait => {
          waits += 1
          waits
        }
        :unavailable | :failed | :rejected => {
          waits = 0
          failures += 1
          failures
        }
      }

      if attempt == max_attempts { fail trouble }
      if tasks.sleep(1s * attempt) is not :woke { fail interrupted() }
      continue
    }
  }
}

// A portal is out of quota if it has asked for a longer wait than a run sits through.
pub type Health = working | out_of_quota | down

// Makes a request that names no part. This comes straight after a request that failed, so if it's
// told to wait, it's sent once more.
pub fn check_health() -> Health {
  var trouble = list_trouble()
  if trouble is some(:told_to_wait | :long_wait) { trouble = list_trouble() }
  match trouble {
    none => :working
    some(:long_wait) => :out_of_quota
    some(_) => :down
  }
}

// Returns none if the portal gives the first page of its list.
fn list_trouble() -> TroubleKind? {
  _ = read_page(none) catch Trouble(trouble) { return trouble.kind }
  none
}

// Adds the portal's whole list to `listed`. If it fails, that has the pages that it did get.
pub fn read_list(edit listed: List<Listed>) {
  claim every Portal.list(_) returned answer {
    if answer is :page(page) {
      every one in page.listed { listed.has(one) }
    }
  }

  var cursor: Text? = none, seen_cursors = Set<Text>()
  loop {
    page = retrying(() => read_page(cursor))
    listed.extend(page.listed)
    next = page.next else return
    if not seen_cursors.add(next) {
      fail Trouble { kind: :stopped, message: "the portal's list goes in a circle" }
    }

    cursor = next
  }
}
