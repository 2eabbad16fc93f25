#!/usr/bin/env python3
# Runs the built worker over real sockets, against one server that stands in for the host, the
# database and the app. The history is as full as one can be: requests in every minute of five weeks.
# On one day a scanner adds 20 MB of user agents, which is more than one reply may hold.
# There are also 10,000 entries of weekly hours, and the last makes the whole week quiet.
# The demonstration is extended by 20 commands at once.
import contextlib
import http.server
import json
import os
import subprocess
import threading
import time
import urllib.parse
from datetime import datetime, timedelta, timezone

minute = timedelta(minutes=1)
began = datetime.now(timezone.utc).replace(second=0, microsecond=0)
last_visit = began - 60 * minute
scanned = began - timedelta(days=10) + 60 * minute
woken = []


def counts(start, end):
    while start < end:
        agents = ["wakeful-keep-awake"] + ([f"Browser {n}" for n in range(10)] if start <= last_visit else [])
        if scanned <= start < scanned + 200 * minute:
            agents += [f"Scanner {n} {'x' * 2000}" for n in range(50)]
        yield from ({"minute": start.isoformat(), "user_agent": agent, "requests": 500} for agent in agents)
        start += minute


class Services(http.server.BaseHTTPRequestHandler):
    def do_GET(self):
        url = urllib.parse.urlsplit(self.path)
        reply = {}
        if url.path == "/host/usage":
            reply = {
                "period_start": (began - timedelta(days=1)).isoformat(),
                "period_end": (began + timedelta(days=30)).isoformat(),
                "as_of": began.isoformat(),
                "allowance_minutes": 45000,
                "used_minutes": 1395,
            }
        elif url.path == "/host/requests":
            query = urllib.parse.parse_qs(url.query)
            start, end = (datetime.fromisoformat(query[name][0].replace("Z", "+00:00")) for name in ("from", "to"))
            reply = {"complete_until": end.isoformat(), "counts": list(counts(start, end))}
        else:
            woken.append((url.path, self.headers["User-Agent"]))

        body = json.dumps(reply).encode()
        self.send_response(200)
        self.send_header("Content-Length", str(len(body)))
        self.end_headers()
        with contextlib.suppress(ConnectionError):  # The worker hangs up on a reply that's too large.
            self.wfile.write(body)

    def log_message(self, *_):
        pass


server = http.server.ThreadingHTTPServer(("127.0.0.1", int(os.environ["PORT"])), Services)
threading.Thread(target=server.serve_forever, daemon=True).start()

base = f"http://127.0.0.1:{server.server_port}"
program = os.environ["PROGRAM"]
os.environ.update(
    HOST_URL=f"{base}/host",
    HOST_TOKEN="placeholder-token",
    DATABASE_WAKE_URL=f"{base}/database",
    APP_URL=f"{base}/app",
    DATA="data",
    TZ="UTC0",
)

subprocess.run([program, "reserve", "viva", "--at", began.isoformat(), "--minutes", "30"], check=True)
extending = [subprocess.Popen([program, "extend", "viva", "--minutes", "1"], stdout=subprocess.DEVNULL) for _ in range(20)]
assert [process.wait() for process in extending] == [0] * 20
periods = {"days": "mon-fri", "from": "09:00", "to": "17:00"}
with open("data/hours.json", "w") as saved:
    json.dump({"entries": [{"name": f"office {n}", "kind": "awake", "periods": periods} for n in range(9999)]}, saved)
subprocess.run([program, "quiet", "away", "--days", "mon-sun", "--from", "00:00", "--to", "00:00"], check=True)

worker = subprocess.Popen([program, "run"])
try:
    deadline = time.monotonic() + 50
    while len(woken) < 2 and time.monotonic() < deadline:
        time.sleep(0.1)
    worker.terminate()
    assert worker.wait(10) == 0
finally:
    worker.kill()

assert woken == [("/database", "wakeful-keep-awake"), ("/app", "wakeful-keep-awake")], woken
assert json.load(open("data/history.json"))["visitors"]["last"] == last_visit.timestamp() // 60
assert "Demonstration viva" in open("data/calendar.html").read()

shown = subprocess.run([program, "calendar"], check=True, capture_output=True, text=True).stdout
assert "Used: 23 h 15 min of 750 h" in shown and "Demonstration viva" in shown, shown
assert "UTC, for 50 min\n" in shown, shown
assert "Awake hours: 0 min planned of 0 min" in shown and "q" * 48 in shown, shown
