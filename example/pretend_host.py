"""Stands in for a host, its database and its app, so that wakeful can be tried without them.

Usage: python3 pretend_host.py PORT

Its numbers are made up. A month has 100 hours, of which two go each day, and a visitor comes at
18:05 and at 18:40 UTC on weekdays. It neither counts nor bills the worker's own requests.
"""
import json
import sys
from datetime import datetime, timedelta, timezone
from http.server import BaseHTTPRequestHandler, ThreadingHTTPServer
from urllib.parse import parse_qs, urlsplit


def usage(now):
    start = now.replace(day=1, hour=0, minute=0)
    return {
        "period_start": start.isoformat(),
        "period_end": (start + timedelta(days=31)).replace(day=1).isoformat(),
        "as_of": now.isoformat(),
        "allowance_minutes": 100 * 60,
        "used_minutes": (now - start).days * 2 * 60,
    }


def requests(query, now):
    minute, end = (datetime.fromisoformat(query[name][0].replace("Z", "+00:00")) for name in ("from", "to"))
    counts = []
    while minute < min(end, now):
        if minute.weekday() < 5 and minute.strftime("%H:%M") in ("18:05", "18:40"):
            counts.append({"minute": minute.isoformat(), "user_agent": "Firefox", "requests": 3})
        minute += timedelta(minutes=1)
    return {"complete_until": now.isoformat(), "counts": counts}


class Host(BaseHTTPRequestHandler):
    def do_GET(self):
        url = urlsplit(self.path)
        now = datetime.now(timezone.utc).replace(second=0, microsecond=0)
        if url.path == "/usage":
            reply = usage(now)
        elif url.path == "/requests":
            reply = requests(parse_qs(url.query), now)
        else:
            reply = {}  # The database and the app are always awake.

        body = json.dumps(reply).encode()
        self.send_response(200)
        self.send_header("Content-Length", str(len(body)))
        self.end_headers()
        self.wfile.write(body)

    def log_message(self, *_):
        pass


ThreadingHTTPServer(("127.0.0.1", int(sys.argv[1])), Host).serve_forever()
