#!/usr/bin/env python3
# Sends SIGTERM to the built program, $PROGRAM, and takes far longer than 5 s to read its reports.
import sys

sys.dont_write_bytecode = True
import signals


def plain_form(number):
    return {"known": {"code": str(number), "year": "2026"}, "wanted": ["turnover"]}


signals.write_catalog(unused_lookups=0)
for report in signals.reports_after_sigterm(30_000, plain_form, bytes_a_second=200_000):
    signals.check_turnover(report)
