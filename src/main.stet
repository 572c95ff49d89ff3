// The command line. README.md describes each command.
import cli
import client
import io
import printf
import settings
import system
import tasks
import time
import web
import zone { Zone }
import ./calendar { today_in }
import ./depot { Closure, Shipment }
import ./filer { Filer }
import ./follow_up
import ./http_portal { HttpPortal }
import ./layout
import ./messages { complain }
import ./outcomes
import ./pacing
import ./parts { Code, Part }
import ./portal { ClaimNumber, Portal }
import ./report
import ./rota
import ./store
import ./tracker { Tracker }
import ./vendors { Vendor }

// This is the only way to file a claim, so its rules hold for the whole program.
claim never uses Portal.file except [filer.Filer.file_batch]

// These are the only ways for a part to leave doubt or get a claim number.
claim never uses depot.Queue.record except [filer.Filer.look_up, filer.Filer.send_claim]
claim never uses depot.Queue.enter except [enter]

claim never uses files except [
  files.read,
  store.change,
  pacing.Pacer.open,
  pacing.Pacer.save,
  rota.save,
  rota.forget,
]

// These are the only ways for a failure to count against a part.
claim never uses depot.Queue.record_failure except [filer.Filer.look_up, filer.Filer.send_claim]

// Whatever is saved has every part of the queue that was just read, unless somebody removed it.
claim before store.save(_, now) inside store.change {
  last store.load returned was and every serial, entry in was.entries {
    now.entries.get(serial)?.part == entry.part
      or any depot.Queue.remove(_, serials) returned _ { serials.has(serial) }
  }
}

claim never uses depot.Queue.remove except [remove]

// These are the only ways for a part to ship or close.
claim never uses depot.Queue.ship except [ship]
claim never uses depot.Queue.close except [close]
claim never uses depot.Queue.record_outcome except [tracker.Tracker.track_claim]

// A part that was closed in the queue that was just read is saved as it was.
claim before store.save(_, now) inside store.change {
  last store.load returned was and every serial, entry in was.entries {
    if entry.status is :filed(filing) and filing.closure is not none {
      now.entries.get(serial) == entry
    }
  }
}

// This is the only way to reach a portal, so every request goes through a pacer.
claim never uses web.Http except [http_portal.HttpPortal.send]

// Queues failed parts, and files RMA claims for them with their vendors' portals.
data Options {
  data: cli.File?,     // the folder that holds the queue (default: data)
  vendors: cli.File?,  // the vendors' portals and terms (default: vendors.json)
  command: Command,
}

Options is cli.Cli {
  data as "--data FOLDER", vendors as "--vendors FILE", command as "COMMAND"
}

type Command =
  | scan(serial: Text, part_number: Text, failure_code: Text, purchased: time.Date)  // queue a part
  | remove(serials: Serials)  // take parts that have no claim out of the queue
  | file  // file claims for the queued parts
  | enter(serial: Text, claim_number: Text, DateOption)  // record a claim number given by phone
  | report(ReportOptions)  // print the daily report
  | ship(vendor: Text, claim_number: Text, tracking: Text, DateOption)  // mark a claim as shipped
  // close a part as credited AMOUNT, replaced SERIAL, denied REASON or dropped REASON
  | close(serial: Text, outcome: Text, detail: Text, DateOption)
  | track  // ask the portals about the open parts, and close those that have an outcome
  | claims(ClaimsOptions)  // list the open parts' deadlines, and the closed parts

type Serials = List<Text> where it.size > 0

data ReportOptions {
  since: time.Date?,  // list the parts that were filed on or after this date (default: today)
}

ReportOptions is cli.Cli { since as "--since DATE" }

data ClaimsOptions {
  since: time.Date?,  // list the parts that were closed on or after this date (default: today)
}

ClaimsOptions is cli.Cli { since as "--since DATE" }

data DateOption {
  on: time.Date?,  // the day on which it happened (default: today)
}

DateOption is cli.Cli { on as "--on DATE" }

// A mistake in what the technician entered.
type Mistake { message: Text }

Mistake is Shown {
  fn text(self) -> Text { @message }
}

fn code(text: Str, name: Str) -> Code {
  parts.parse_code(text) else fail Mistake { message: "a {name} must be ASCII, with no spaces" }
}

// A number that's being entered is spelled like a serial, but keeps its case.
fn parse_new_claim_number(text: Str) -> ClaimNumber {
  _ = code(text, "claim number")
  ClaimNumber.read(text) else panic("a code isn't blank")
}

// A number that's being looked up may be whatever `claims` shows of a portal's, even nothing at
// all.
fn parse_shown_claim_number(text: Str) -> Str { text.trim() }

fn check_not_future(date: time.Date, today: time.Date) {
  if date > today { fail Mistake { message: "{date} is in the future" } }
}

fn scan(folder: Path, part: Part, today: time.Date) {
  // If this were queued, the part would be filed under a false date once that day came.
  check_not_future(part.purchased, today)

  store.change(folder, (edit queue) => queue.add(part))
  Console.print("queued {part.serial}")
}

fn remove(folder: Path, serials: [Code]) {
  store.change(folder, (edit queue) => queue.remove(serials))
  for serial in serials { Console.print("removed {serial}") }
}

fn enter(folder: Path, serial: Code, number: ClaimNumber, called_on: time.Date, today: time.Date) {
  claim never uses network
  claim before depot.Queue.enter(_, terms, given_serial, given_number, claim_date, filing_date) {
    last load_vendors returned all_vendors
      and identical(terms, all_vendors)
      and given_serial == serial
      and given_number == number
      and claim_date == called_on
      and claim_date <= today
      and filing_date == today
  }

  // Every other part is saved as it was in the queue that was just read.
  claim before store.save(_, now) {
    last store.load returned was and every other: Code {
      other == serial or now.entries.get(other) == was.entries.get(other)
    }
  }

  check_not_future(called_on, today)
  all_vendors = load_vendors()
  vendor =
    store.change(folder, (edit queue) => queue.enter(all_vendors, serial, number, called_on, today))
  Console.print("entered {serial}: {vendor} claim {number}, {called_on}")
}

fn ship(folder: Path, vendor: Str, claim_number: Str, shipment: Shipment, today: time.Date) {
  claim before depot.Queue.ship(_, _, _, given) { given == shipment and given.date <= today }

  check_not_future(shipment.date, today)
  shipped = store.change(folder, (edit queue) => queue.ship(vendor, claim_number, shipment))

  number = printf.replace_control_chars(claim_number)
  Console.print("shipped {vendor} claim {number}, tracking {shipment.tracking}, {shipment.date}")
  rows: List<List<Text>> = shipped.map(part => [part.serial, part.part_number, part.failure_code])
  io.write_stdout(layout.indented_table(rows.sorted()))
}

fn close(folder: Path, serial: Code, closure: Closure, today: time.Date) {
  claim before depot.Queue.close(_, _, given) { given == closure and given.date <= today }

  check_not_future(closure.date, today)
  store.change(folder, (edit queue) => queue.close(serial, closure))
  messages.say_closed(serial, closure.outcome)
}

fn load_vendors() -> List<Vendor> {
  all_vendors = settings.load(() => {
    file: Path = cli.given<Options>().vendors?.path() else "vendors.json"
    settings.read_json<List<Vendor>>(file)
  })

  vendors.check_all(all_vendors)
  all_vendors
}

// The commands that go through the queue with each vendor's portal.
type Job = file | track

fn run_job(job: Job, folder: Path, time_zone: Zone) -> u8 {
  // The code is 3 just if some vendor isn't finished.
  claim if succeeds {
    last load_vendors returned all_vendors
      and last run_with_each(job, _, _, _) returned finished
      and finished.size == all_vendors.size
      and result == if finished.all(is_finished => is_finished) { 0 } else { 3 }
  }

  // It's neither unless the queue could still be read once the portals were done with.
  claim if succeeds {
    after run_with_each(_, _, _, _) returned _ { store.load(folder) returned _ }
  }

  all_vendors = load_vendors()

  // A damaged queue has to give 2, but `run_with` would count it as one unfinished vendor, which
  // gives 3. So the queue is read here too, where a failure ends the command. The second read
  // catches damage that was done during the job.
  _ = store.load(folder)
  finished = run_with_each(job, folder, all_vendors, time_zone)
  _ = store.load(folder)

  if finished.has(false) { 3 } else { 0 }
}

// The vendors are served side by side, and trouble with one doesn't stop the others.
fn run_with_each(job: Job, folder: Path, all_vendors: [Vendor], time_zone: Zone) -> List<Bool> {
  tasks.map(all_vendors, vendor => run_with(job, folder, vendor, time_zone))
}

// Returns whether the job is finished with this vendor. It never fails, since that would cut off
// the requests to the other vendors.
fn run_with(job: Job, folder: Path, vendor: Vendor, time_zone: Zone) -> Bool {
  claim result == match job {
    :file => any Filer.file_all(filer) returned _ { identical(filer.vendor, vendor) }
    :track => any Tracker.track_all(tracker) returned true { tracker.vendor == vendor.name }
  }

  // It asks that vendor's own portal.
  claim before HttpPortal.open(_, opened) { identical(opened, vendor) }

  {
    with Portal = HttpPortal.open(folder, vendor) {
      match job {
        :file => {
          Filer { folder, vendor, time_zone }.file_all()
          true
        }
        :track => Tracker { folder, vendor: vendor.name, time_zone }.track_all()
      }
    }
  } catch e {
    complain("{vendor.name} isn't finished: {e}")
    false
  }
}

fn read_listing(folder: Path, vendor: Vendor) -> report.Listing {
  var listed = List<portal.Listed>()
  {
    with Portal = HttpPortal.open(folder, vendor) { portal.read_list(edit listed) }
  } catch e {
    complain("{vendor.name}'s portal couldn't be checked: {e}")
    return report.Listing { vendor: vendor.name, listed, is_whole: false }
  }

  report.Listing { vendor: vendor.name, listed, is_whole: true }
}

fn print_report(folder: Path, since: time.Date, time_zone: Zone) -> u8 {
  claim if succeeds {
    last store.load returned saved
      and last report.render(queue, _, _, _, _) returned text
      and identical(queue, saved)
      and io.write_stdout(text) returned _
  }

  // The code is 3 just if some vendor's list couldn't be read to its end.
  claim if succeeds {
    last report.render(_, shown, lists, _, _) returned _
      and lists.size == shown.size
      and result == if lists.all(list => list.is_whole) { 0 } else { 3 }
  }

  // Its warranties are judged by a date that's no older than its queue.
  claim before report.render(_, _, _, _, day) {
    after store.load(_) returned _ { today_in returned day }
  }

  all_vendors = load_vendors()
  listings = tasks.map(all_vendors, vendor => read_listing(folder, vendor))

  // The queue is read last, so that a part that was scanned and filed meanwhile isn't unknown.
  latest = store.load(folder)
  io.write_stdout(report.render(latest, all_vendors, listings, since, today_in(time_zone)))
  if listings.any(listing => not listing.is_whole) { 3 } else { 0 }
}

fn print_claims(folder: Path, since: time.Date, today: time.Date) {
  all_vendors = load_vendors()
  io.write_stdout(follow_up.render(store.load(folder), all_vendors, since, today))
}

fn run(options: Options) -> u8 {
  folder: Path = options.data?.path() else "data"
  time_zone = zone.local(system.time_zone())
  today = today_in(time_zone)
  match options.command {
    :scan(serial, part_number, failure_code, purchased) => {
      part = Part {
        serial: code(serial, "serial"),
        part_number: code(part_number, "part number"),
        failure_code: code(failure_code, "failure code"),
        purchased,
      }

      scan(folder, part, today)
    }
    :remove(serials) => remove(folder, serials.map(serial => code(serial, "serial")))
    :file => return run_job(:file, folder, time_zone)
    :enter(serial, number, chosen) => {
      called_on = chosen.on else today
      enter(folder, code(serial, "serial"), parse_new_claim_number(number), called_on, today)
    }
    :report(chosen) => return print_report(folder, chosen.since else today, time_zone)
    :ship(vendor, number, tracking, chosen) => {
      shipment = Shipment {
        date: chosen.on else today,
        tracking: code(tracking, "tracking number"),
      }

      ship(folder, vendor, parse_shown_claim_number(number), shipment, today)
    }
    :close(serial, outcome, detail, chosen) => {
      closure = Closure { date: chosen.on else today, outcome: outcomes.parse(outcome, detail) }
      close(folder, code(serial, "serial"), closure, today)
    }
    :track => return run_job(:track, folder, time_zone)
    :claims(chosen) => print_claims(folder, chosen.since else today, today)
  }

  0
}

fn main() -> u8 {
  options = cli.read<Options>("rma") catch e { return cli.report(e) }
  with web.Http = client.new_pool(quiet: true) {
    run(options) catch e {
      complain("{e}")
      if e is Mistake(_) | depot.Problem(_) | outcomes.Invalid(_) { 1 } else { 2 }
    }
  }
}
