# Helps the scripts that flood the built program, $PROGRAM, with forms and then send it SIGTERM.
# It isn't a test itself.
import json
import os
import signal
import subprocess
import time

YEARS = [str(1900 + at) for at in range(100)]


def write_catalog(unused_lookups, max_concurrent=100):
    """Unless something listens at $URL, these registries are down."""

    def registry(name, lookups):
        limits = {"max_batch": 50, "max_concurrent": max_concurrent, "max_calls": 10_000}
        return {"name": name, "url": f"{os.environ['URL']}/{name}", "limits": limits, "lookups": lookups}

    def lookup(name, gives):
        return {"name": name, "needs": ["code", "year"], "gives": gives, "purposes": ["grant"]}

    unused = [
        registry(f"r{at}", [lookup("unused", [f"{letter}{at}" for letter in "abc"])]) for at in range(unused_lookups)
    ]
    registries = [registry("tax", [lookup("turnover", ["turnover"])])] + unused
    with open("catalog.json", "w") as file:
        json.dump({"lists": {"years": {"item": "year", "with": ["code"]}}, "registries": registries}, file)


def form_with_rows(number):
    return {"known": {"code": str(number), "years": YEARS}, "wanted": ["years"], "each": {"years": ["turnover"]}}


def reports_after_sigterm(count, form_of, bytes_a_second=None, pause=0):
    """Yields the reports, and checks that there's one for each form, and that they start in time."""
    with open("forms.jsonl", "w") as file:
        for number in range(count):
            print(json.dumps({"id": str(number), "purpose": "grant", "deadline_ms": 600_000, **form_of(number)}), file=file)
        print("{}", file=file)

    with open("forms.jsonl") as forms:
        process = subprocess.Popen([os.environ["PROGRAM"], "catalog.json"], stdin=forms, stdout=subprocess.PIPE)
    try:
        # The last line is rejected once all the forms before it have been taken.
        assert json.loads(process.stdout.readline())["line"] == count + 1
        time.sleep(pause)
        process.send_signal(signal.SIGTERM)
        signaled = time.monotonic()
        lines = [process.stdout.readline()]
        waited = time.monotonic() - signaled
        for line in process.stdout:
            lines.append(line)
            if bytes_a_second:
                time.sleep(len(line) / bytes_a_second)
        assert process.wait() == -signal.SIGTERM
    finally:
        process.kill()

    whole = [line for line in lines if line.endswith(b"\n")]
    assert len(whole) == count, f"{len(whole)} of {count} forms were reported"
    assert waited < 3, f"the first report took {waited:.1f} s"
    for number, line in enumerate(lines):
        report = json.loads(line)
        assert report["id"] == str(number)
        yield report


def check_turnover(report):
    """If the signal comes before a call's failure does, that call has only run out of time."""
    status = {"unavailable": "unavailable", "unanswered": "timed_out"}[report["lookups"]["tax/turnover"]]
    assert report["fields"] == {"turnover": {"status": status}}, report
