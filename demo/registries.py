#!/usr/bin/env python3
"""Plays the invented registries of catalog.json for ten minutes.

usage: registries.py [REGISTRY...]    The registries that are named are down.
"""
import http.server
import json
import sys
import threading

# For each lookup, the records by their key's values, in the order of the key's field names.
RECORDS = {
    "/business/company": {
        ("10000001",): {"name": "Kask OÜ", "address_id": "A1", "board": ["P1", "P2", "P3"]},
        ("10000002",): {"name": "Tamm ja Pojad AS", "address_id": "A2", "board": ["P3"]},
    },
    "/tax/vat": {
        ("10000001",): {"vat_number": "EE100000001"},
        ("10000002",): {"vat_number": "EE100000002"},
    },
    "/tax/payer": {
        ("EE100000001",): {"name": "Kask OÜ", "address_id": "A1"},
        ("EE100000002",): {"name": "Tamm AS", "address_id": "A2"},
    },
    "/tax/turnover": {
        ("10000001", "2024"): {"turnover": "298000"},
        ("10000001", "2025"): {"turnover": "355000"},
        ("10000001", "2026"): {"turnover": "412000"},
    },
    "/people/person": {
        ("P1",): {"name": "Mari Kask"},
        ("P2",): {"name": "Jaan Kask"},
        ("P3",): {"name": "Liis Tamm"},
    },
    "/land/address": {("A1",): {"address": "Pikk 1, Tallinn"}, ("A2",): {"address": "Lai 2, Tartu"}},
}


class Registries(http.server.BaseHTTPRequestHandler):
    def do_POST(self):
        queries = json.loads(self.rfile.read(int(self.headers["Content-Length"])))["queries"]
        if self.path.split("/")[1] in sys.argv[1:]:
            return self.send_error(503)

        body = json.dumps({"answers": [self.answer(query["key"]) for query in queries]}).encode()
        self.send_response(200)
        self.send_header("Content-Length", str(len(body)))
        self.end_headers()
        self.wfile.write(body)

    def answer(self, key):
        fields = RECORDS[self.path].get(tuple(key[name] for name in sorted(key)))
        if fields is None:
            return {"key": key, "status": "no_record"}
        return {"key": key, "status": "found", "fields": fields}

    def log_message(self, *_):
        pass


server = http.server.ThreadingHTTPServer(("127.0.0.1", 8700), Registries)
timer = threading.Timer(600, server.shutdown)
timer.daemon = True
timer.start()
server.serve_forever()
