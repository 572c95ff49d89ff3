// The order in which `track` asks one portal about its open claims. It's kept in a file until a run
// gets all the way round, so that a run which is cut short doesn't cost the later claims their
// turn.
import io
import json { Json }
import ./portal { ClaimNumber }
import ./vendors { Name }

// It lists every claim, and not just the next, since new claims could otherwise keep a run from
// ever coming round to the old ones.
pub data Rota {
  claims: List<ClaimNumber>,
  false_starts: Size,  // how many runs began with the first of them, and got no further
}

Rota is Json { is_saved = true }

// We can't tell a portal that's down from one that always breaks on a claim. So a claim keeps its
// place through one run that gets nowhere, and goes to the back after a second.
const max_false_starts = 2

// Returns the rota for a new run. Claims that have closed drop out, and new ones go to the back.
pub fn Rota.resume(self, open: Set<ClaimNumber>) -> Rota {
  claim every number: ClaimNumber { result.claims.has(number) == open.has(number) }

  var order = Set.of(@claims.filter(number => open.has(number)))
  order.add_all(open)
  claims = order.keys()
  if claims.is_empty() or claims.first() != @claims.first() {
    return Rota { claims, false_starts: 0 }
  }

  if @false_starts < max_false_starts { return Rota { claims, false_starts: @false_starts } }

  // The first claim has held up the others for long enough, so it goes to the back.
  Rota { claims: rotated(claims, 1), false_starts: 0 }
}

// Returns what's left for the next run, if this one gets no further than the claim at this place.
pub fn Rota.cut_short_at(self, at: Size) -> Rota {
  require at <= @claims.size
  claim every number: ClaimNumber { result.claims.has(number) == @claims.has(number) }

  Rota { claims: rotated(@claims, at), false_starts: if at == 0 { @false_starts + 1 } else { 0 } }
}

// Returns the claims with so many of the first ones moved to the back.
fn rotated(claims: [ClaimNumber], count: Size) -> List<ClaimNumber> {
  require count <= claims.size

  claims[count..] + claims[..count]
}

// The callers of these hold the portal's lock. Losing a rota only changes the next run's order, so
// it isn't synced, and one that a power cut has damaged counts as none.
pub fn load(folder: Path, vendor: Name) -> Rota {
  fresh = Rota { claims: [], false_starts: 0 }
  saved = io.read(file(folder, vendor)) catch io.Error { reason: :missing, .. } { return fresh }
  json.decode_saved<Rota>(saved) catch _ { fresh }
}

pub fn save(folder: Path, vendor: Name, rota: Rota) {
  claim before io.save(path, _, _) { path == file(folder, vendor) }

  io.make_folders("{folder}/tracking", durable: false)
  io.save(file(folder, vendor), json.encode(rota), durable: false)
}

pub fn forget(folder: Path, vendor: Name) {
  claim before io.remove(path, _) { path == file(folder, vendor) }

  io.remove(file(folder, vendor), durable: false)
}

fn file(folder: Path, vendor: Name) -> Path { "{folder}/tracking/{vendor}.json" }
