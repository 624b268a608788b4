#!/usr/bin/env python3
# Draws floods of many shapes, and checks that SIGTERM gets each form its report, starting in time.
# Run it after `stet build`, as `slow/floods.py tmp/main [SEED]`. It takes a few minutes.
import http.server
import os
import pathlib
import random
import sys
import tempfile
import threading
import time

sys.dont_write_bytecode = True
sys.path.append(str(pathlib.Path(__file__).resolve().parent.parent / "test"))
from flooding import YEARS, form_with_rows, reports_after_sigterm, write_catalog

FLOODS = 12

# What a registry may do with each call. None is to hang until the worker gives up.
TROUBLES = [[503], [500], [None], [500, 503, 504]]


class Registries(http.server.BaseHTTPRequestHandler):
    protocol_version = "HTTP/1.1"

    def do_POST(self):
        self.rfile.read(int(self.headers["Content-Length"]))
        status = random.choice(self.server.trouble)
        if status is None:
            self.close_connection = True
            return time.sleep(3)

        self.send_response(status)
        self.send_header("Content-Length", "0")
        self.end_headers()

    def log_message(self, *_):
        pass


class Server(http.server.ThreadingHTTPServer):
    request_queue_size = 1000

    def handle_error(self, request, client_address):
        """The worker hangs up when a call times out and when it ends. Any other error is shown."""
        if not isinstance(sys.exc_info()[1], ConnectionError):
            super().handle_error(request, client_address)


def test_a_flood(draw):
    unused, max_concurrent, rows = draw.choice([0, 10, 50]), draw.choice([1, 10, 300]), draw.choice([1, 10, 100])
    cross_check, server.trouble = draw.choice([False, True]), draw.choice(TROUBLES)
    count = 6_000_000 // (5 + unused) // (rows + 1)
    print(f"{count} forms, {rows=}, {unused=}, {max_concurrent=}, {cross_check=}, {server.trouble}", flush=True)

    def form_of(number):
        known = {"code": str(number), "years": YEARS[:rows]}
        return {**form_with_rows(number), "known": known, "cross_check": cross_check}

    write_catalog(unused, max_concurrent)
    for report in reports_after_sigterm(count, form_of, pause=draw.uniform(0, 3)):
        statuses = [row["fields"]["turnover"]["status"] for row in report["fields"]["years"]["rows"]]
        assert len(statuses) == rows and set(statuses) <= {"unavailable", "timed_out"}


server = Server(("127.0.0.1", 0), Registries)
threading.Thread(target=server.serve_forever, daemon=True).start()
os.environ.update(PROGRAM=os.path.abspath(sys.argv[1]), URL=f"http://127.0.0.1:{server.server_port}")
draw = random.Random(sys.argv[2] if len(sys.argv) > 2 else "1")
with tempfile.TemporaryDirectory() as folder:
    os.chdir(folder)
    for _ in range(FLOODS):
        test_a_flood(draw)

print(f"passed: each form of {FLOODS} floods got its report")
