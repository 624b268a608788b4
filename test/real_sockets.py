#!/usr/bin/env python3
# Runs the built program, $PROGRAM, against registries on a real socket, $PORT.
import collections
import http.server
import json
import os
import subprocess
import threading
import time

LIMITS = {"max_batch": 200, "max_concurrent": 3, "max_calls": 20, "period_ms": 200, "timeout_ms": 30000}
lock = threading.Lock()
arrivals = collections.defaultdict(list)
under_way = collections.Counter()
violations = []


class Registries(http.server.BaseHTTPRequestHandler):
    protocol_version = "HTTP/1.1"
    disable_nagle_algorithm = True

    def do_POST(self):
        _, registry, lookup = self.path.split("/")
        queries = json.loads(self.rfile.read(int(self.headers["Content-Length"])))["queries"]
        with lock:
            now = time.monotonic()
            arrivals[registry].append(now)
            under_way[registry] += 1
            recent = sum(now - at < LIMITS["period_ms"] / 1000 for at in arrivals[registry])
            usage = {"max_batch": len(queries), "max_concurrent": under_way[registry], "max_calls": recent}
            violations.extend((registry, name, used) for name, used in usage.items() if used > LIMITS[name])

        if registry == "curt":
            return self.refuse_curtly(int(lookup))

        time.sleep(0.005)
        prefix = "" if lookup == "amount" else f"{lookup} of "
        answers = [
            {"key": query["key"], "status": "found", "fields": {lookup: prefix + value}}
            for query in reversed(queries)
            for value in query["key"].values()
        ]
        body = json.dumps({"answers": answers}).encode()
        with lock:
            under_way[registry] -= 1
        self.send_response(503 if registry == "broken" else 200)
        self.send_header("Content-Length", str(len(body)))
        self.end_headers()
        if registry == "stalling":
            self.close_connection = True
            self.wfile.write(body[:10])
            self.rfile.read()  # This returns when the worker hangs up.
        else:
            self.wfile.write(body)

    def refuse_curtly(self, status):
        """Sends an error's headers, and hangs up before its body."""
        self.send_response(status)
        self.send_header("Retry-After", "60")
        self.send_header("Content-Length", "100")
        self.end_headers()
        self.close_connection = True

    def log_message(self, *_):
        pass


def registry_entry(name, needs, gives):
    lookup = {"name": gives, "needs": [needs], "gives": [gives], "purposes": ["grant"]}
    return {"name": name, "url": f"{os.environ['URL']}/{name}", "limits": LIMITS, "lookups": [lookup]}


def form_line(number, wanted="address", deadline_ms=120_000):
    form = {"id": str(number), "purpose": "grant", "known": {"code": str(number)}, "wanted": [wanted]}
    return json.dumps({**form, "deadline_ms": deadline_ms}) + "\n"


def start(catalog="catalog.json"):
    pipe = subprocess.PIPE
    return subprocess.Popen([os.environ["PROGRAM"], catalog], stdin=pipe, stdout=pipe, text=True)


def check_filled(output, count):
    reports = [json.loads(line) for line in output.splitlines()]
    assert sorted(int(report["id"]) for report in reports) == list(range(count))
    for report in reports:
        address = report["fields"]["address"]
        assert address["value"] == f"address of plot of {report['id']}", report
        assert [link["source"] for link in address["chain"]] == ["form", "backup/plot", "land/address"]


def test_a_crowd_while_a_registry_is_down():
    count = 50_000
    process = start()
    output, _ = process.communicate("".join(form_line(number) for number in range(count)))
    assert process.returncode == 0
    check_filled(output, count)
    assert len(arrivals["land"]) < count / 50, "the lookups weren't batched"


def test_no_forms_are_taken_while_nobody_reads_the_output():
    process = start()
    time.sleep(LIMITS["period_ms"] / 1000)  # The last run's calls count against this one's too.

    # The worker stops reading once its output is stuck, so the feeder can't get to the end.
    count = 20_000
    feeder = threading.Thread(target=lambda: feed(process, count))
    feeder.start()
    feeder.join(timeout=3)
    assert feeder.is_alive(), "the worker kept taking forms"

    check_filled(process.stdout.read(), count)
    assert process.wait() == 0


def test_a_response_that_stalls_partway_is_a_timeout():
    entry = {**registry_entry("stalling", "code", "address"), "limits": {**LIMITS, "timeout_ms": 300}}
    with open("stalling.json", "w") as file:
        json.dump({"registries": [entry]}, file)

    output, _ = start("stalling.json").communicate(form_line(1, deadline_ms=1500))
    assert json.loads(output)["fields"] == {"address": {"status": "timed_out"}}, output


def test_an_error_counts_even_if_its_body_is_cut_off():
    for status, outcome in [("429", "unavailable"), ("413", "refused"), ("504", "timed_out")]:
        with open("curt.json", "w") as file:
            json.dump({"registries": [registry_entry("curt", "code", status)]}, file)

        arrivals["curt"].clear()
        output, _ = start("curt.json").communicate(form_line(1, wanted=status, deadline_ms=1500))
        assert len(arrivals["curt"]) == 1, f"it called again after a {status} with Retry-After"
        assert json.loads(output)["lookups"] == {f"curt/{status}": outcome}, output


def test_a_crowd_of_rows_and_one_very_long_list():
    lists = {"plots": {"item": "plot", "with": ["code"], "max_rows": 20_000}}
    with open("lists.json", "w") as file:
        json.dump({"lists": lists, "registries": [registry_entry("cadastre", "plot", "address")]}, file)

    plots = [[f"{number}.{at}" for at in range(size)] for number, size in enumerate([200_000] + [100] * 200)]
    forms = [
        {**json.loads(form_line(number, "plots")), "known": {"code": "1", "plots": own}, "each": {"plots": ["address"]}}
        for number, own in enumerate(plots)
    ]
    output, _ = start("lists.json").communicate("".join(json.dumps(form) + "\n" for form in forms))
    reports = sorted(map(json.loads, output.splitlines()), key=lambda report: int(report["id"]))
    for own, report in zip(plots, reports, strict=True):
        entry = report["fields"]["plots"]
        addresses = [row["fields"]["address"]["value"] for row in entry["rows"]]
        assert addresses == [f"address of {plot}" for plot in own[:20_000]]
        assert entry["value"] == own and len(addresses) + entry.get("rows_left_out", 0) == len(own)

    assert len(arrivals["cadastre"]) < 40_000 / 100, "the rows weren't batched"


def test_a_sum_of_many_of_the_largest_amounts():
    lists = {"grants": {"item": "grant", "max_rows": 20_000}}
    with open("sums.json", "w") as file:
        json.dump({"lists": lists, "registries": [registry_entry("aid", "grant", "amount")]}, file)

    def written(cents):
        return f"{cents // 100}.{cents % 100:02}"

    amounts = [10**17 - 1 - at for at in range(20_000)]
    asked = {"grants": ["amount"]}
    known = {"grants": [written(cents) for cents in amounts]}
    form = {**json.loads(form_line(1, "grants")), "known": known, "each": asked, "sum": asked}
    output, _ = start("sums.json").communicate(json.dumps(form) + "\n")
    sums = json.loads(output)["fields"]["grants"]["sums"]
    assert sums == {"amount": {"status": "filled", "value": written(sum(amounts))}}, sums


def feed(process, count):
    for number in range(count):
        process.stdin.write(form_line(number))
        if number % 100 == 0:
            time.sleep(0.01)
    process.stdin.close()


server = http.server.ThreadingHTTPServer(("127.0.0.1", int(os.environ["PORT"])), Registries)
threading.Thread(target=server.serve_forever, daemon=True).start()
with open("catalog.json", "w") as catalog:
    entries = [("broken", "code", "plot"), ("backup", "code", "plot"), ("land", "plot", "address")]
    json.dump({"registries": [registry_entry(*entry) for entry in entries]}, catalog)

test_a_crowd_while_a_registry_is_down()
test_no_forms_are_taken_while_nobody_reads_the_output()
test_a_response_that_stalls_partway_is_a_timeout()
test_an_error_counts_even_if_its_body_is_cut_off()
test_a_crowd_of_rows_and_one_very_long_list()
test_a_sum_of_many_of_the_largest_amounts()
assert not violations, violations
