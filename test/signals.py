#!/usr/bin/env python3
# Sends SIGTERM to the built program, $PROGRAM, while it has a flood of open forms.
import sys

sys.dont_write_bytecode = True
from flooding import YEARS, check_turnover, form_with_rows, reports_after_sigterm, write_catalog


def test_forms_with_rows(count, unused_lookups):
    write_catalog(unused_lookups)
    for report in reports_after_sigterm(count, form_with_rows):
        rows = report["fields"]["years"]["rows"]
        assert [row["item"] for row in rows] == YEARS
        for row in rows:
            check_turnover(row)


test_forms_with_rows(2_000, unused_lookups=50)
test_forms_with_rows(20_000, unused_lookups=0)
