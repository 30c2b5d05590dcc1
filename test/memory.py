#!/usr/bin/env python3
"""Crowds a built relay that has little memory. slow/long_record.py does so on longer records."""
import concurrent.futures
import itertools
import time

from relay import LONGEST_TEXTS, MAX_BATCH_SIZE, MAX_QUEUE_SIZE
from relay import batch_lines, crowd_with_batches, digest, fill_queue, print_lines, running_relay
from relay import send_batch, sign_in_soon, timed, write_settings


def sign_in_all(names):
    return [sign_in_soon(name) for name in names]


def hang_up(clients):
    for client in clients:
        client.hang_up()


def check_crowded_rejection():
    """A full queue is rejected while six connections have sent the longest batches, with no END."""
    ann = sign_in_soon("ann")
    id = int(ann.ask("RUN delete cash").removeprefix("OK "))
    last = fill_queue(ann, id + 1)
    ann.hang_up()
    crowd = sign_in_all(["dan"] * 4 + ["eve"] * 2)
    crowd_with_batches(crowd)

    bob = sign_in_soon("bob")
    assert bob.ask(f"REJECT {id} no") == "OK"
    bob.expect(f"REJECTED {id} bob no", f"DISCARDED {id + 1} {last}")
    assert bob.ask("QUEUE") == "OK 0"
    hang_up(crowd + [bob])


def crowd_in(count, listing, has_batches):
    """Each takes what it can for a batch, if it has one, and then stops reading a long listing."""
    crowd = sign_in_all(f"ann{n // 2}" for n in range(count))
    if has_batches:
        crowd_with_batches(crowd)
    for client in crowd:
        client.send("\n".join([listing] * 30))
    time.sleep(0.3)
    return crowd


def queue_largest_batch(engineer):
    """Returns the first id and the last of the largest that's accepted."""
    for size in [*range(MAX_BATCH_SIZE, 0, -25), 1]:
        reply = send_batch(engineer, LONGEST_TEXTS[:size])[-1]
        if reply != "ERR queue_full":
            return [int(id) for id in reply.removeprefix("OK ").split()]
        assert engineer.ask("RESUME") == "OK"
    raise AssertionError("no batch fits")


def check_ending(console, max_connections, ending, listing, crowd_has_batches):
    """Whatever a crowded relay accepts, it can hold, approve and discard, however the crowd grows."""
    crowd = crowd_in(max_connections - 2, listing, crowd_has_batches)
    ann = sign_in_soon("ann")
    front = int(ann.ask("RUN status").removeprefix("OK "))
    console.expect(f"RUN {front} status")
    batch_first, batch_last = queue_largest_batch(ann)
    last = fill_queue(ann, batch_last + 1)
    assert last - front >= 100, "the queue is too small to be of use"
    hang_up(crowd + [ann])

    crowd = crowd_in(max_connections - 2, listing, has_batches=True)
    bob = sign_in_soon("bob")
    if ending == "lost":
        console.send(f"LOST {front}")
    else:
        console.send(f"DONE {front} 0")
        bob.expect(f"DONE {front} 0")
        front += 1
    if ending == "rejected":
        assert bob.ask(f"REJECT {front} no") == "OK"
    if ending == "failed":
        texts = LONGEST_TEXTS[: batch_last - batch_first + 1]
        assert bob.ask(f"APPROVE {front} {digest(texts)}") == "OK"
        console.expect(f"RUN {front} {texts[0]}")
        console.send(f"DONE {front} 1")
    bob.events_until(f"DISCARDED {front + 1} {last}")
    hang_up(crowd + [bob])


def check_endings(console, max_connections):
    endings, listings = ["rejected", "lost", "failed"], ["RECORD 2", "LOG 10"]
    for ending, listing, has_batches in itertools.product(endings, listings, [False, True]):
        check_ending(console, max_connections, ending, listing, has_batches)


def check_growing_record(console, max_connections, count, texts):
    """A full queue is accepted on a short record, and discarded once that has grown."""
    ann = sign_in_soon("ann")
    id = int(ann.ask("RUN status").removeprefix("OK "))
    console.expect(f"RUN {id} status")
    last = fill_queue(ann, id + 1)
    ann.hang_up()
    crowd = crowd_in(max_connections - 2, "RECORD 2", has_batches=True)
    print_lines(console, id, count, texts)

    bob = sign_in_soon("bob")
    console.send(f"LOST {id}")
    bob.events_until(f"DISCARDED {id + 1} {last}")
    hang_up(crowd + [bob])


def keep_sending(engineer, size):
    """Returns how many batches were queued. Any line may be refused, as memory comes and goes."""
    queued = 0
    for _ in range(20):
        replies = engineer.ask_all(["RESUME", *batch_lines(LONGEST_TEXTS[:size]), "END"])
        assert {reply for reply in replies if "ERR" in reply} <= {"ERR queue_full", "ERR halted"}
        queued += replies[-1].startswith("OK")
    return queued


def reject_batches(reviewer):
    """Rejects each batch as soon as it's held, until the console signs in again."""
    while (line := reviewer.read()) != "CONSOLE books":
        assert not line.startswith("ERR"), line
        if line.startswith("HELDBATCH"):
            reviewer.send(f"REJECT {line.split()[1]} no")


def check_race():
    """Four engineers send batches at once while they're rejected, and then their memory is free."""
    engineers = sign_in_all(f"ann{n}" for n in range(4))
    bob = sign_in_soon("bob")
    with concurrent.futures.ThreadPoolExecutor(5) as pool:
        rejecting = pool.submit(reject_batches, bob)
        queued = sum(pool.map(keep_sending, engineers, [500, 320, 250, 120]))
        console = sign_in_soon("books")
        rejecting.result()
    assert queued > 0

    # The reply to the last REJECT may still be on its way.
    reply = bob.ask("QUEUE")
    assert (bob.reply() if reply == "OK" else reply) == "OK 0"
    ann = sign_in_soon("ann")
    assert crowd_with_batches([ann]) == [MAX_BATCH_SIZE]
    hang_up(engineers + [ann, bob, console])


def check_long_record():
    with running_relay("data-long", "64M"):
        console = sign_in_soon("books")
        # These take as much memory as 6 million short lines, and are quicker to write.
        check_growing_record(console, 8, 600_000, LONGEST_TEXTS[:1] * 1000)
        check_crowded_rejection()
        check_endings(console, 8)
        console.hang_up()
        check_race()


def check_new_record():
    with running_relay("data-new", "64M"):
        console = sign_in_soon("books")
        console.hang_up()
        check_race()


def check_crowded_end():
    """END gets a reply while five others have sent the longest batches, and fits once they've gone."""
    with running_relay("data-end", "64M"):
        console = sign_in_soon("books")
        ann, bob = sign_in_soon("ann"), sign_in_soon("bob")
        assert send_batch(ann)[-1] == "OK 1 500"
        assert bob.ask(f"APPROVE 1 {digest(LONGEST_TEXTS)}") == "OK"
        for id, text in enumerate(LONGEST_TEXTS, 1):
            console.expect(f"RUN {id} {text}")
            console.send(f"DONE {id} 0")
        bob.events_until("DONE 500 0")

        crowd = sign_in_all(["dan"] * 3 + ["eve"] * 2)
        crowd_with_batches(crowd)
        reply = send_batch(ann)[-1]
        if reply == "ERR queue_full":
            assert bob.ask("QUEUE") == "OK 0"
            hang_up(crowd)
            assert ann.ask("RESUME") == "OK"
            reply = send_batch(ann)[-1]
        assert reply == "OK 501 1000", reply


def check_ample_memory():
    """With 2G, a full queue is accepted and rejected while all the others have the longest batches."""
    with running_relay("data-ample", "2G"):
        console = sign_in_soon("books")
        crowd = sign_in_all(f"ann{n // 2}" for n in range(254))
        assert crowd_with_batches(crowd) == [MAX_BATCH_SIZE] * len(crowd)

        eve = sign_in_soon("eve")
        id = int(eve.ask("RUN delete cash").removeprefix("OK "))
        assert fill_queue(eve, id + 1) == id + MAX_QUEUE_SIZE - 1
        assert eve.ask(f"REJECT {id} no") == "OK"
        eve.expect(f"REJECTED {id} eve no", f"DISCARDED {id + 1} {id + MAX_QUEUE_SIZE - 1}")


if __name__ == "__main__":
    write_settings()
    timed(check_crowded_end)
    timed(check_new_record)
    timed(check_long_record)
    timed(check_ample_memory)
