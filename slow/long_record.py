#!/usr/bin/env python3
"""Crowds a small relay whose record takes minutes to write. Run it in an empty folder with 10 GB
free, with the built relay's path in PROGRAM and a free port in PORT."""
import pathlib
import secrets
import shutil
import sys

sys.path.insert(0, str(pathlib.Path(__file__).resolve().parent.parent / "test"))
from memory import check_crowded_rejection, check_endings, check_growing_record
from relay import MAX_TEXT_SIZE, print_lines, running_relay, sign_in_soon, timed, write_settings


def check_six_million_lines():
    with running_relay("data-six-million", "64M"):
        console = sign_in_soon("books")
        ann = sign_in_soon("ann")
        assert ann.ask("RUN status") == "OK 1"
        ann.hang_up()
        console.expect("RUN 1 status")
        print_lines(console, 1, 6_000_000, ["y" * 60] * 1000)
        ann = sign_in_soon("ann")
        console.send("DONE 1 0")
        ann.events_until("DONE 1 0")
        ann.hang_up()
        check_crowded_rejection()


def check_record(megabytes, count, size):
    """Text that can't be compressed takes the most memory."""
    texts = [secrets.token_urlsafe(size)[:size] for _ in range(1000)]
    with running_relay("data", f"{megabytes}M"):
        console = sign_in_soon("books")
        check_growing_record(console, megabytes // 8, count, texts)
        check_endings(console, megabytes // 8)
    shutil.rmtree("data")


def check_longest_records():
    """These are README.md's limits for 64M: 32 million events, and 6.4 GB of text."""
    check_record(64, 32_000_000, 200)
    check_record(64, 1_600_000, MAX_TEXT_SIZE)


def check_other_sizes():
    """These records are long enough to fill the store's cache and its room for indexes."""
    check_record(32, 500_000, MAX_TEXT_SIZE)
    check_record(128, 1_000_000, MAX_TEXT_SIZE)
    check_record(256, 2_000_000, MAX_TEXT_SIZE)


if __name__ == "__main__":
    write_settings()
    timed(check_six_million_lines)
    timed(check_longest_records)
    timed(check_other_sizes)
