#!/usr/bin/env python3
# Sends SIGTERM to the built program, $PROGRAM, and reads its reports slowly. That takes about 20 s of
# the 60 s that the program allows, and none may be lost.
import sys

sys.dont_write_bytecode = True
from flooding import check_turnover, reports_after_sigterm, write_catalog


def plain_form(number):
    return {"known": {"code": str(number), "year": "2026"}, "wanted": ["turnover"]}


write_catalog(unused_lookups=0)
for report in reports_after_sigterm(30_000, plain_form, bytes_a_second=200_000):
    check_turnover(report)
