// What can be asked of one vendor's portal.
import ./parts { Code, Part }

pub type ClaimNumber = Text where not it.is_blank(), "can't be blank"

// Why a request didn't do its job. If the trouble is passing, it's worth trying again in this run.
pub data Trouble { message: Text, is_passing: Bool = false }

pub Trouble is Shown {
  fn text(self) -> Text { @message }
}

// Serials in the portal's answers have been through `parts.normalize`. Each request waits for its
// turn, and is sent at most once.
pub port Portal {
  // Waits until no earlier request can still take effect, or be missed by a search.
  settle() within forever -> settled | trouble(Trouble)

  // Waits until the next request would be sent at once.
  wait_for_turn() within forever -> ready | trouble(Trouble)

  // Finds the claim of each of these serials that has one.
  search(serials: [Code]) within forever -> found(Map<Text, ClaimNumber>) | trouble(Trouble)

  // Files one claim for all of these parts, or for none. A refusal has the reason for each part
  // that the portal objects to, and there's at least one.
  file(parts: [Part]) within forever
    -> filed(ClaimNumber) | refused(Map<Text, Text>) | not_filed(Trouble) | perhaps_filed(Trouble)
}
