"""A simulated vendor portal, with the API in README.md. Usage: python3 portal.py [PORT]

It keeps its claims in memory, and doesn't check for repeats. It files every second claim without
answering, refuses the failure code NFF (no fault found), and throttles callers over its limit. It
credits each part whose serial ends in an odd digit, and leaves the others pending.
"""
import contextlib
import http.server
import json
import math
import sys
import threading
import time
import urllib.parse

PAGE_SIZE = 100


def status_of(serial):
    if serial[-1] in "13579":
        return {"serial": serial, "outcome": "credited", "detail": "84.50"}
    return {"serial": serial, "outcome": "pending", "detail": ""}


class Portal(http.server.ThreadingHTTPServer):
    def __init__(self, port, requests_per_minute=20, silent_every=2):
        super().__init__(("127.0.0.1", port), Handler)
        self.requests_per_minute = requests_per_minute
        self.silent_every = silent_every
        self.lock = threading.Lock()
        self.claims = [{"claim_number": "RMA-1", "serials": ["SN-0042"]}]  # filed by hand
        self.arrivals = []
        self.throttled = 0

    def seconds_to_wait(self):
        now = time.monotonic()
        self.arrivals = [at for at in self.arrivals if now - at < 60]
        if len(self.arrivals) >= self.requests_per_minute:
            self.throttled += 1
            return math.ceil(self.arrivals[0] + 60 - now)
        self.arrivals.append(now)
        return 0

    def answer(self, method, url, body):
        """Returns a status and a body, or None to leave the caller waiting."""
        if (method, url.path) == ("POST", "/search"):
            wanted = set(body["serials"])
            found = [claim for claim in self.claims if not wanted.isdisjoint(claim["serials"])]
            return 200, {"claims": found}
        if (method, url.path) == ("POST", "/claims"):
            return self.file(body["parts"])
        if (method, url.path) == ("GET", "/claims"):
            start = int(urllib.parse.parse_qs(url.query).get("after", ["0"])[0])
            end = start + PAGE_SIZE
            cursor = str(end) if end < len(self.claims) else None
            return 200, {"claims": self.claims[start:end], "next": cursor}
        if (method, url.path) == ("POST", "/status"):
            for claim in self.claims:
                if claim["claim_number"] == body["claim_number"]:
                    return 200, {"parts": [status_of(serial) for serial in claim["serials"]]}
        return 404, {}

    def file(self, parts):
        sound = [part["serial"] for part in parts if part["failure_code"] == "NFF"]
        if sound:
            return 422, {"refused": [{"serial": s, "reason": "no fault found"} for s in sound]}
        number = f"RMA-{len(self.claims) + 1}"
        self.claims.append({"claim_number": number, "serials": [part["serial"] for part in parts]})
        if len(self.claims) % self.silent_every == 0:
            return None
        return 201, {"claim_number": number}


class Handler(http.server.BaseHTTPRequestHandler):
    def serve(self):
        body = json.loads(self.rfile.read(int(self.headers.get("Content-Length", 0))) or "{}")
        url = urllib.parse.urlsplit(self.path)
        with self.server.lock:
            wait = self.server.seconds_to_wait()
            answer = (429, {}) if wait else self.server.answer(self.command, url, body)
        if answer is None:
            with contextlib.suppress(ConnectionError):
                self.rfile.read()  # This returns when the caller gives up.
            return
        status, value = answer
        content = json.dumps(value).encode()
        self.send_response(status)
        if wait:
            self.send_header("Retry-After", str(wait))
        self.send_header("Content-Type", "application/json")
        self.send_header("Content-Length", str(len(content)))
        self.end_headers()
        self.wfile.write(content)

    do_GET = do_POST = serve

    def log_message(self, *_):
        pass


if __name__ == "__main__":
    Portal(int(sys.argv[1]) if len(sys.argv) > 1 else 8301).serve_forever()
