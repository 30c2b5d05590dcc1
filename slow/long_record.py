#!/usr/bin/env python3
"""Crowds a small relay whose record takes minutes to write. Run it in an empty folder, with the
built relay's path in PROGRAM and a free port in PORT."""
import pathlib
import sys

sys.path.insert(0, str(pathlib.Path(__file__).resolve().parent.parent / "test"))
from memory import check_crowded_rejection, lengthen_record, relay_with_console
from run import timed, write_settings


def check_six_million_lines():
    with relay_with_console("data-six-million") as console:
        lengthen_record(console, 6_000_000, 60)
        check_crowded_rejection()


write_settings()
timed(check_six_million_lines)
