// Files the queued parts of one vendor, a claim at a time.
//
// Each claim starts with a search, whether or not it has been sent before. That finds a claim whose
// answer was lost, and also one that somebody filed by hand.
import io
import printf
import zone { Zone }
import ./calendar { today_in }
import ./depot { Batch, Filing, Status }
import ./parts { Code, Part }
import ./portal { ClaimNumber, Portal, Trouble, retrying }
import ./store
import ./vendors { Vendor }

pub data Filer { folder: Path, vendor: Vendor, time_zone: Zone }

pub fn Filer.file_all(self) {
  // A run only says that it's finished once the queue has nothing left for this vendor.
  claim if succeeds {
    last depot.Queue.next_batch(_, vendor, _, set_aside) returned none
      and identical(vendor, @vendor)
      and set_aside.is_empty()
  }

  var failed_claims = List<List<Code>>()
  @file_batches(edit failed_claims) catch Trouble(trouble) {
    // A part can't be removed while it's in doubt, and one that breaks the portal would always be.
    if trouble.kind.suspects_parts { @clear_up_doubt(failed_claims) }
    fail trouble
  }
}

// Each part is searched for along with the rest of its latest claim and no others, since a search
// may always fail on some part that's in doubt.
fn Filer.clear_up_doubt(self, failed_claims: [List<Code>]) {
  var seen = Set<Code>()
  for serials in reverse failed_claims {
    latest = serials.filter(serial => seen.add(serial))
    {
      while retrying(() => @look_up_doubts(latest)) {}
    } catch Trouble(trouble) {
      if trouble.kind is not :rejected { fail trouble }
    }
  }
}

// Returns false if none of these parts was in doubt.
fn Filer.look_up_doubts(self, serials: [Code]) -> Bool {
  in_doubt =
    store.load(@folder).serials_in_doubt(@vendor.name).filter(serial => serials.has(serial))
  if in_doubt.is_empty() { return false }

  _ = @look_up(Batch { serials: in_doubt, is_in_doubt: true })
  true
}

fn Filer.file_batches(self, edit failed_claims: List<List<Code>>) {
  var set_aside = Map<Code, Trouble>()

  // The parts of a rejected batch are split up or set aside, so a later batch may get through.
  while retrying(
    even_if_rejected: true,
    () => @file_next_batch(edit set_aside, edit failed_claims),
  ) {}
  if set_aside.values().first() is some(trouble) { fail trouble }
}

// Returns false if there was nothing left to do. A part that the portal rejects by itself is set
// aside for the rest of the run.
fn Filer.file_next_batch(
  self,
  edit set_aside: Map<Code, Trouble>,
  edit failed_claims: List<List<Code>>,
) -> Bool {
  batch = store.load(@folder).next_batch(@vendor, today_in(@time_zone), set_aside.keys())
    else return false
  @file_batch(batch, edit failed_claims) catch Trouble(trouble) {
    if trouble.kind is :rejected and batch.serials is [serial] { set_aside[serial] = trouble }
    fail trouble
  }

  true
}

fn Filer.file_batch(self, batch: Batch, edit failed_claims: List<List<Code>>) {
  // Each claim has a search of its own, which showed every one of its serials to be unclaimed.
  claim Portal.file.calls.size <= 1
  claim before Portal.file(claimed) {
    last Portal.search(searched) returned :found(claims)
      and every part in claimed { searched.has(part.serial) }
      and every serial in searched { not claims.has(serial) }
  }

  // Its parts are under warranty, by a date that was read after the waits for its turn and for the
  // queue.
  claim before Portal.file(claimed) {
    last today_in(time_zone) returned today
      and identical(time_zone, @time_zone)
      and every part in claimed { @vendor.warranty.covers(part, today) }
  }

  claim before Portal.file(_) {
    Portal.wait_for_gap_and_turn returned :ready
      and after Portal.wait_for_gap_and_turn() returned _ { today_in called }
  }

  claim before Portal.file(_) {
    after io.lock(_, _, _) returned _ { today_in called }
  }

  // The queue put just these parts in doubt, and a save has succeeded since.
  claim before Portal.file(claimed) {
    last depot.Queue.start_claim returned marked and marked == claimed
  }

  claim before Portal.file(_) {
    after depot.Queue.start_claim(_, _, _, _) returned _ { io.save returned _ }
  }

  if not @look_up(batch) { return }

  // The wait comes first, so that the warranties are checked on the day that the claim is sent.
  portal.wait_for_gap_and_turn()
  claimed = @start_claim(batch.serials)
  if claimed.is_empty() { return }

  @send_claim(claimed) catch Trouble(trouble) {
    failed_claims.push(claimed.map(part => part.serial))
    fail trouble
  }
}

// Searches for these parts, records the answer, and returns true if none of them has a claim.
fn Filer.look_up(self, batch: Batch) -> Bool {
  claim never uses Portal.file
  claim before Portal.search(_) { not batch.is_in_doubt or Portal.settle returned :settled }

  // A part is recorded as filed only under the number that the search gave for it. A claim that
  // doesn't have its serial will do only if the part is in doubt, and was searched for by itself.
  // It's queued again only if the search came after the wait to settle, and found nothing.
  claim before depot.Queue.record(_, vendor, serial, status) {
    vendor == @vendor.name
      and last Portal.search(searched) returned answer
      and searched.has(serial)
      and match (answer, status) {
        (:found(claims), :filed(filing)) =>
          is_new(filing, vendor) and claims.get(serial) == filing.claim_number
        (:respelled(number), :filed(filing)) => batch.is_in_doubt
          and searched.size == 1
          and is_new(filing, vendor)
          and filing.claim_number == number
        (:found(claims), :queued) => batch.is_in_doubt
          and every other in searched { not claims.has(other) }
        else => false
      }
  }

  // A search that fails counts against its parts only if the portal has given its list since.
  claim before depot.Queue.record_failure(_, _, _, _) {
    last Portal.search returned :respelled(_)
      or (last Portal.list returned :page(_)
        and after Portal.search(_) returned _ { Portal.list called })
  }

  // A search that came sooner could miss a claim that's still on its way.
  if batch.is_in_doubt { portal.settle() }

  finding = @search(batch)
  if finding is :ambiguous { @search_one_by_one(batch.serials) }
  finding is :unclaimed
}

spec fn is_new(filing: Filing, vendor: Str) -> Bool {
  filing.vendor == vendor and filing.shipment is none and filing.closure is none
}

// A search is ambiguous if it returns claims, but doesn't show which of the parts they're for.
type Finding = unclaimed | claimed | ambiguous

fn Filer.search(self, batch: Batch) -> Finding {
  answer = portal.search(batch.serials) catch Trouble(trouble) {
    @record_failure_or_outage(batch.serials, trouble)
    fail trouble
  }

  match answer {
    // The others need another search, since these claims may have them under another spelling.
    :found(claims) if batch.serials.any(serial => claims.has(serial)) => {
      @record_found(batch.serials, claims)
      :claimed
    }
    :found(_) => {
      if batch.is_in_doubt { @record_unclaimed(batch.serials) }
      :unclaimed
    }
    :respelled(number) if batch.is_in_doubt => {
      [serial] = batch.serials else return :ambiguous
      @record_found(batch.serials, Map.of_pairs([(serial, number)]))
      :claimed
    }
    :respelled(number) => {
      message = "a search found claim {number}, but under another serial"
      trouble = Trouble { kind: :rejected, message }
      @record_failure(batch.serials, trouble)
      fail trouble
    }
  }
}

// These parts are in doubt, and have had the wait to settle.
fn Filer.search_one_by_one(self, serials: [Code]) {
  // If the first search came too early, the next step would begin again with all of them.
  portal.wait_for_gap_and_turn()
  for at, serial in serials {
    _ = @search(Batch { serials: [serial], is_in_doubt: true }) catch Trouble(trouble) {
      // Once some have left doubt, this step has done some good, and the next will take the rest.
      if at > 0 { return }
      fail trouble
    }
  }
}

fn Filer.record_found(self, serials: [Code], claims: Map<Text, ClaimNumber>) {
  store.change(
    @folder,
    (edit queue) => for serial in serials {
      if claims.get(serial) is some(number) {
        queue.record(@vendor.name, serial, @filed_as(number))
      }
    },
  )

  for serial in serials {
    if claims.get(serial) is some(number) { @say("found {serial} in claim {number}") }
  }
}

fn Filer.record_unclaimed(self, serials: [Code]) {
  store.change(
    @folder,
    (edit queue) => for serial in serials { queue.record(@vendor.name, serial, :queued) },
  )
}

// This is saved before the claim is sent, so that a run that dies leaves the parts in doubt.
fn Filer.start_claim(self, serials: [Code]) -> List<Part> {
  store.change(@folder, (edit queue) => queue.start_claim(@vendor, serials, today_in(@time_zone)))
}

fn Filer.send_claim(self, claimed: [Part]) {
  // A part leaves doubt here only by a clear answer to its own claim, which is recorded as it came.
  claim before depot.Queue.record(_, vendor, serial, status) {
    vendor == @vendor.name
      and last Portal.file(sent) returned answer
      and sent.any(part => part.serial == serial)
      and match answer {
        :filed(number) =>
          status is :filed(filing) and is_new(filing, vendor) and filing.claim_number == number
        :refused(reasons) => match reasons.get(serial) {
          some(reason) => status == :refused(vendor, reason)
          none => status is :queued
        }
        :not_filed(_) => status is :queued
        :perhaps_filed(_) | :timed_out | :canceled | :malformed => false
      }
  }

  claim if succeeds {
    every part in claimed {
      any depot.Queue.record(_, _, serial, _) returned _ { serial == part.serial }
    }
  }

  // A claim that fails counts against its parts only if the portal has given its list since, or if
  // it's the first failure of them all.
  claim before depot.Queue.record_failure(_, _, serials, _) {
    (last depot.Queue.has_any_failed(_, asked) returned false and asked == serials)
      or (last Portal.list returned :page(_)
        and after Portal.file(_) returned _ { Portal.list called })
  }

  match portal.file(claimed) {
    :filed(number) => {
      @record_answer(claimed, _ => @filed_as(number))
      for part in claimed { @say("filed {part.serial} in claim {number}") }
    }
    :refused(reasons) => {
      @record_answer(claimed, serial => {
        if reasons.get(serial) is some(reason) { :refused(@vendor.name, reason) } else { :queued }
      })

      for part in claimed {
        if reasons.get(part.serial) is some(reason) { @say("refused {part.serial}: {reason}") }
      }
    }
    :not_filed(trouble) => {
      @record_answer(claimed, _ => :queued)
      @record_failure_or_outage(claimed.map(part => part.serial), trouble)
      for part in claimed { @say("couldn't file {part.serial}: {trouble}") }
      fail trouble
    }
    :perhaps_filed(trouble) => {
      // A check of the portal would start the wait to settle again, so a first failure goes
      // without. It changes no part's place, and if the portal is down, the search that follows
      // will show it.
      serials = claimed.map(part => part.serial)
      if store.load(@folder).has_any_failed(serials) {
        @record_failure_or_outage(serials, trouble)
      } else {
        @record_failure(serials, trouble)
      }

      for part in claimed {
        @say("sent {part.serial}, but it isn't confirmed: {trouble}")
      }

      fail trouble
    }
  }
}

fn Filer.record_answer(self, claimed: [Part], status_of: fn(Code) -> Status) {
  store.change(
    @folder,
    (edit queue) => for part in claimed {
      queue.record(@vendor.name, part.serial, status_of(part.serial))
    },
  )
}

// A portal that also fails a request that names no part is down, which isn't these parts' fault.
fn Filer.record_failure_or_outage(self, serials: [Code], trouble: Trouble) {
  if not trouble.kind.suspects_parts { return }
  if portal.check_health() is :working {
    @record_failure(serials, trouble)
  } else {
    store.change(
      @folder,
      (edit queue) => queue.record_outage(@vendor.name, serials, trouble.message),
    )
  }
}

fn Filer.record_failure(self, serials: [Code], trouble: Trouble) {
  if not trouble.kind.suspects_parts { return }
  store.change(
    @folder,
    (edit queue) => queue.record_failure(@vendor.name, serials, trouble.message),
  )
}

fn Filer.filed_as(self, claim_number: ClaimNumber) -> Status {
  :filed(Filing { vendor: @vendor.name, claim_number, recorded: today_in(@time_zone) })
}

fn Filer.say(self, news: Str) {
  Console.print("{@vendor.name}: {printf.replace_control_chars(news)}")
}
