#!/usr/bin/env python3
# Has the built program file a large backlog with the demo portal, over real sockets. The first run
# is killed while a claim is in doubt, and the second meets more timeouts, and a part that the
# portal won't have in any claim. The claims are then shipped, tracked and closed, and two refused
# parts are entered.
import collections
import datetime
import json
import os
import pathlib
import subprocess
import sys
import threading
import time

sys.dont_write_bytecode = True
sys.path.insert(0, str(pathlib.Path(__file__).resolve().parent.parent / "demo"))
from portal import Portal

PARTS = int(os.environ.get("PARTS", 10_000))
LIMIT = 10_000
program = os.environ["PROGRAM"]


class PickyPortal(Portal):
    def file(self, parts):
        if any(part["serial"] == "SN-BAD" for part in parts):
            return 400, {}
        return super().file(parts)


portal = PickyPortal(int(os.environ["PORT"]), requests_per_minute=LIMIT, silent_every=20)
threading.Thread(target=portal.serve_forever, daemon=True).start()
vendor = {
    "name": "acme",
    "portal": f"http://127.0.0.1:{portal.server_port}",
    "requests_per_minute": LIMIT,
    "parts_per_claim": 200,
    "timeout_seconds": 2,
    "settle_seconds": 2,
    "warranty": {"days": {"HD-4T": 365}},
}
pathlib.Path("vendors.json").write_text(json.dumps([vendor]))

# Every tenth part is out of warranty. Writing the queue is much quicker than scanning each part.
entries = {}
for n in range(PARTS):
    age = datetime.timedelta(days=400 if n % 10 == 0 else 1 + n % 300)
    serial, purchased = f"BULK-{n}", str(datetime.date.today() - age)
    part = {"serial": serial, "part_number": "HD-4T", "failure_code": "E12", "purchased": purchased}
    entries[serial] = {"part": part, "status": "queued"}
os.mkdir("data")
pathlib.Path("data/queue.json").write_text(json.dumps({"entries": entries}))


def run(*arguments, exit_code=0):
    done = subprocess.run([program, *arguments], stdout=subprocess.PIPE, text=True)
    assert done.returncode == exit_code, (arguments, done.returncode)
    return done.stdout


yesterday = str(datetime.date.today() - datetime.timedelta(days=1))
run("scan", "sn-1", "hd-4t", "nff", yesterday)

first = subprocess.Popen([program, "file"], stdout=subprocess.DEVNULL)
while len(portal.claims) < 20:
    assert first.poll() is None, "the first run ended early"
    time.sleep(0.01)
first.kill()
first.wait()

run("scan", "sn-bad", "hd-4t", "e12", str(datetime.date.today() - datetime.timedelta(days=100)))
assert "acme: found BULK-" in run("file", exit_code=3)
assert "tried by itself: the portal answered with status 400\n" in run("report")
run("remove", "sn-bad")
assert run("file") == ""

claimed = collections.Counter(serial for claim in portal.claims[1:] for serial in claim["serials"])
assert claimed == {f"BULK-{n}": 1 for n in range(PARTS) if n % 10 != 0}
assert portal.throttled == 0

report = run("report", "--since", yesterday)
assert f"Filed since {yesterday}: {len(claimed)}\n" in report
assert f"Refused: {PARTS - len(claimed) + 1}\n" in report
assert "acme refused it: no fault found" in report
assert report.endswith("Waiting: 0\n\nUnknown to the depot: 1\n  SN-0042  acme claim RMA-1\n")

first_claim = portal.claims[1]
packing_list = run("ship", "acme", first_claim["claim_number"], "1z99").splitlines()[1:]
assert [line.split()[0] for line in packing_list] == sorted(first_claim["serials"])

credited = {serial for serial in claimed if int(serial[-1]) % 2 == 1}
assert sorted(run("track").splitlines()) == sorted(f"closed {s}: credited 84.50" for s in credited)
assert run("track") == ""
assert portal.throttled == 0
run("close", "bulk-1", "denied", "too late", exit_code=1)

shipped = set(first_claim["serials"]) - credited
claims = run("claims", "--since", yesterday)
assert claims.startswith(f"To ship: {len(claimed) - len(credited) - len(shipped)}\n")
assert f"With the vendor: {len(shipped)}\n" in claims
assert f"Closed since {yesterday}: {len(credited)}\n" in claims
assert claims.endswith(f"Credit: 1\n  acme  {84.5 * len(credited):.2f}\n")

# SN-1 was refused by the portal, and BULK-0's warranty ended 35 days ago.
last_covered = str(datetime.date.today() - datetime.timedelta(days=35))
run("enter", "bulk-0", "p-77", exit_code=1)
run("enter", "bulk-0", "p-77", "--on", last_covered)
entered = run("enter", "sn-1", "p-77", "--on", yesterday)
assert entered == f"entered SN-1: acme claim p-77, {yesterday}\n"
packing_list = run("ship", "acme", "p-77", "1z00").splitlines()[1:]
assert [line.split()[0] for line in packing_list] == ["BULK-0", "SN-1"]
