#!/usr/bin/env python3
"""Withdraws from the fullest queues of the built relay. It's apart from run.py to run beside it."""
from relay import LONGEST_TEXTS, MAX_QUEUE_SIZE, Client, running_relay, timed, write_settings


def fill_and_withdraw(text, queue_limit, ids):
    """Dan's command is held, and Ann fills the queue behind it and withdraws these."""
    console, dan, ann = Client("books"), Client("dan"), Client("ann")
    assert dan.ask("RUN delete cash") == "OK 1"
    ann.send_in_background([f"RUN {text}"] * (queue_limit - 1) + [f"WITHDRAW {id}" for id in ids])
    assert all(ann.reply() == f"OK {id}" for id in range(2, queue_limit + 1))
    assert all(ann.reply() == "OK" for _ in ids)
    assert dan.ask("RUN status") == "ERR queue_full"
    return console, ann


def check_withdrawn_queue(memory, queue_limit, text):
    """Withdrawn commands fill the queue until the one ahead of them ends, and none of them runs."""
    with running_relay(f"data-withdrawn-{memory}-{len(text)}", memory):
        console, ann = fill_and_withdraw(text, queue_limit, range(2, queue_limit + 1))
        reviewer = Client("bob")
        reviewer.send("APPROVE 1 delete cash")
        console.expect("RUN 1 delete cash")
        console.send("DONE 1 0")
        reviewer.events_until("DONE 1 0")
        reviewer.send("QUEUE")
        reviewer.expect("OK 0")
        assert ann.ask("RUN status") == f"OK {queue_limit + 1}"
        console.expect(f"RUN {queue_limit + 1} status")


def check_discarding_between(memory, queue_limit, text):
    """A rejection discards the middle of a full queue whose ends have been withdrawn."""
    with running_relay(f"data-between-{memory}", memory):
        first, last = queue_limit // 4, queue_limit * 3 // 4
        ends = [*range(2, first), *range(last + 1, queue_limit + 1)]
        _, ann = fill_and_withdraw(text, queue_limit, ends)
        reviewer = Client("bob")
        assert reviewer.ask("REJECT 1 no") == "OK"
        reviewer.expect("REJECTED 1 bob no", f"DISCARDED {first} {last}")
        assert ann.ask("RUN status") == "ERR halted"


def check_withdrawals():
    check_withdrawn_queue("2G", MAX_QUEUE_SIZE, "status")
    for memory, queue_limit in ("64M", 512), ("2G", MAX_QUEUE_SIZE):
        check_withdrawn_queue(memory, queue_limit, LONGEST_TEXTS[0])
        check_discarding_between(memory, queue_limit, LONGEST_TEXTS[0])


write_settings()
timed(check_withdrawals)
