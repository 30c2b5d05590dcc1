#!/usr/bin/env python3
"""Runs the built relay at its largest sizes, over real sockets."""
import shutil
import socket
import time

from relay import LONGEST_TEXTS, LONGEST_TITLE, MAX_BATCH_SIZE, MAX_QUEUE_SIZE, MAX_TEXT_SIZE, PORT
from relay import Client, crowd_with_batches, digest, fill_queue, is_listening, launched
from relay import running_relay, send_batch, shut_down, sign_in_soon, timed, write_settings

LONGEST_DIGEST = digest(LONGEST_TEXTS)
LONGEST_HELD = "drop ".ljust(MAX_TEXT_SIZE, "x")
LONGEST_ROUTINE = "show ".ljust(MAX_TEXT_SIZE, "x")


def run_long_command():
    """Runs command 1. Everyone gets every line, even an auditor who reads nothing until the end."""
    console, engineer, auditor = Client("books"), Client("ann"), Client("ida")
    text = LONGEST_ROUTINE
    engineer.send(f"RUN {text}")
    console.expect(f"RUN 1 {text}")

    # Each control character grows to four, which makes the largest pages that there can be.
    output = ["OUT 1 " + "\x01" * MAX_TEXT_SIZE] * 500 + [f"OUT 1 row {n}" for n in range(50_000)]
    console.send_in_background(output + ["DONE 1 0"])
    engineer.expect("OK 1")
    for client in engineer, auditor:
        client.expect(f"QUEUED 1 ann {text}", "PASSED 1 0 0.00", "SENT 1")
        client.expect(*(line.replace("\x01", r"\x01") for line in output), "DONE 1 0")

    assert auditor.ask("LOG 10") == "OK 100"


def check_flowing_output():
    """Those who sign in or ask for listings during a flood get each later line once, in order."""
    with running_relay("data-flowing"):
        run_long_command()  # so that there are old pages of the log to ask for

    with running_relay("data-flowing") as relay:
        console, engineer = Client("books"), Client("ann")
        engineer.send("RUN show cash")
        id = int(engineer.reply().removeprefix("OK "))
        console.expect(f"RUN {id} show cash")
        engineer.expect(f"QUEUED {id} ann show cash", f"PASSED {id} 0 0.00", f"SENT {id}")

        output = [f"OUT {id} row {n}" for n in range(50_000)] + [f"DONE {id} 0"]
        console.send_in_background(output[:-2])
        engineer.expect(output[0])
        latecomers = []
        for n in range(10):
            engineer.send("LOG 1000")
            latecomers.append(Client(f"ida{n}"))

        seen = engineer.events_until(output[-3], listings=10)
        assert seen == output[1:-2], "the engineer missed a line, or got one twice"

        console.send_in_background(output[-2:])
        for client in latecomers:
            client.send("LOG 1000")
            seen = client.events_until(output[-1], listings=1)
            assert 2 <= len(seen) < len(output) and seen == output[-len(seen) :]
        shut_down(relay)


def check_full_queue():
    """One rejection discards a full queue of the longest commands, and that outlasts a kill."""
    with running_relay("data-queue"):
        run_long_command()
        engineer = Client("ann")
        assert fill_queue(engineer, 2, LONGEST_HELD) == MAX_QUEUE_SIZE + 1

        reviewers = [Client("bob")] + [Client(f"bob{n}") for n in range(1, 100)]
        note = "n" * MAX_TEXT_SIZE
        reviewers[0].send(f"REJECT 2 {note}")
        for reviewer in reviewers:
            assert reviewer.read().startswith("HELD 2 ann unknown_verb")
            if reviewer is reviewers[0]:
                reviewer.expect("OK")
            reviewer.expect(f"REJECTED 2 bob {note}", f"DISCARDED 3 {MAX_QUEUE_SIZE + 1}")

    with running_relay("data-queue") as relay:
        auditor = Client("ida")
        auditor.send(f"RECORD {MAX_QUEUE_SIZE + 1}")
        auditor.expect("OK 1")
        assert "stage=discarded behind=2" in auditor.read()
        auditor.send("QUEUE")
        auditor.expect("OK 0")
        shut_down(relay)


def check_discarding(memory):
    """Whatever queue the relay accepts, it can discard, either way, while people are behind."""
    with running_relay(f"data-{memory}", memory):
        readers = [Client("ida") for _ in range(4)]  # Each is stuck on a page of the log.
        engineer, console = Client("ann"), Client("books")
        last = fill_queue(engineer, 1, LONGEST_HELD)
        reviewer = Client("bob")
        assert reviewer.ask("REJECT 1 no") == "OK"
        reviewer.expect("REJECTED 1 bob no", f"DISCARDED 2 {last}")

        assert engineer.ask("RESUME") == "OK"
        first = last + 1
        last = fill_queue(engineer, first, LONGEST_ROUTINE)

    with running_relay(f"data-{memory}", memory):
        console, reviewer = Client("books"), Client("bob")
        console.expect(f"CHECK {first} 0")
        console.send(f"LOST {first}")
        reviewer.expect(f"LOST {first}", f"DISCARDED {first + 1} {last}")
        assert last - first >= 100, "the queue is too small to be of use"


def check_small_machines():
    for memory in "64M", "128M", "256M", "512M":
        check_discarding(memory)


def check_largest_batch(memory):
    """It's held, listed, approved and run."""
    with running_relay(f"data-batch-{memory}", memory):
        engineer, console = Client("ann"), Client("books")
        assert send_batch(engineer)[-1] == "OK 1 500"

        reviewer = Client("bob")
        reviewer.expect(f"HELDBATCH 1 500 ann 1000 25000.00 0 0 {LONGEST_DIGEST} {LONGEST_TITLE}")
        reviewer.send("SHOW 250")
        reviewer.expect("OK 500")
        assert [reviewer.read().partition(" text=")[2] for _ in LONGEST_TEXTS] == LONGEST_TEXTS
        reviewer.send(f"APPROVE 1 {LONGEST_DIGEST}")
        reviewer.expect("OK", *(f"APPROVED {id} bob" for id in range(1, 501)))
        for id, text in enumerate(LONGEST_TEXTS, 1):
            console.expect(f"RUN {id} {text}")
            console.send(f"DONE {id} 0")
            reviewer.expect(f"SENT {id}", f"DONE {id} 0")


def check_crowded_batch(ending):
    """Every other connection of a small relay holds all it can, and the queue is still discarded."""
    with running_relay(f"data-crowded-{ending}", "64M"):
        engineer, console = Client("ann"), Client("books")
        assert send_batch(engineer)[-1] == "OK 1 500"
        engineers = [engineer] + [Client("ann") for _ in range(3)]

        # At 64M there's room for one of the longest batches, and 12 more commands.
        assert crowd_with_batches(engineers) == [500, 12, 12, 12]
        idlers = engineers + [Client("ida"), Client("ida")]
        for idler in idlers:
            idler.send("\n".join(["SHOW 1"] * 10))
        time.sleep(1)

        reviewer = Client("bob")
        if ending == "rejected":
            reviewer.send("REJECT 1 no")
        else:
            reviewer.send(f"APPROVE 1 {LONGEST_DIGEST}")
            console.expect(f"RUN 1 {LONGEST_TEXTS[0]}")
            console.send("DONE 1 1")
        assert reviewer.reply() == "OK"
        reviewer.events_until("DISCARDED 2 500")

        # A listing shows the batch as it was at one moment, however long it took to read.
        for idler in idlers:
            for _ in range(10):
                assert idler.reply() == "OK 500"
                rows = [idler.read() for _ in LONGEST_TEXTS]
                assert [row.partition(" text=")[2] for row in rows] == LONGEST_TEXTS
                assert sum(" stage=held " in row for row in rows) in (0, 500)


def check_open_batches(requests):
    """Six connections each send the longest batch with no END, and are stuck in the longest output."""
    with running_relay(f"data-open-{len(requests)}", "64M"):
        console, reviewer = Client("books"), Client("bob")
        engineers = [Client(name) for name in ["ann"] * 4 + ["dan"] * 2]
        assert send_batch(engineers[0])[-1] == "OK 1 500"
        assert crowd_with_batches(engineers) == [500, 12, 12, 12, 12, 12]
        assert reviewer.ask(f"APPROVE 1 {LONGEST_DIGEST}") == "OK"
        console.expect(f"RUN 1 {LONGEST_TEXTS[0]}")
        console.send_in_background(["OUT 1 " + "\x01" * MAX_TEXT_SIZE] * 600 + ["OUT 1 end"])
        for client in [reviewer] + (engineers if requests else []):
            client.events_until("OUT 1 end")
        for engineer in engineers:
            engineer.send("\n".join(requests + ["RESUME"]))
        time.sleep(0.5)

        console.send("DONE 1 1")
        reviewer.expect("DONE 1 1", "DISCARDED 2 500")
        for engineer in engineers:
            assert [engineer.reply() for _ in requests + [""]] == ["OK 100"] * len(requests) + ["OK"]


def check_queue_of_batches(memory, queue_limit):
    """A batch that doesn't fit queues nothing, and one failure discards a full queue of them."""
    with running_relay(f"data-batches-{memory}", memory):
        engineer, console = Client("ann"), Client("books")
        assert engineer.ask("RUN show cash") == "OK 1"

        # This leaves room for one command fewer than a whole batch.
        last = queue_limit - MAX_BATCH_SIZE + 1
        for first in range(2, last + 1, MAX_BATCH_SIZE):
            texts = LONGEST_TEXTS[: last + 1 - first]
            assert send_batch(engineer, texts)[-1] == f"OK {first} {first + len(texts) - 1}"
        assert send_batch(engineer) == ["OK"] * (1 + MAX_BATCH_SIZE) + ["ERR queue_full"]
        assert engineer.ask("RESUME") == "OK"
        assert send_batch(engineer, LONGEST_TEXTS[1:])[-1] == f"OK {last + 1} {queue_limit}"

        reviewer = Client("bob")
        console.expect("RUN 1 show cash")
        console.send("DONE 1 0")
        reviewer.expect("DONE 1 0")
        reviewer.send(f"APPROVE 2 {reviewer.read().split()[8]}")
        console.expect(f"RUN 2 {LONGEST_TEXTS[0]}")
        console.send("DONE 2 1")
        assert reviewer.events_until("DONE 2 1")[0] == "OK"
        reviewer.expect(f"DISCARDED 3 {queue_limit}")


def check_batches():
    for memory in "64M", "128M", "2G":
        check_largest_batch(memory)
    for ending in "rejected", "failed":
        check_crowded_batch(ending)
    for requests in [], ["LOG 1100"] * 10:
        check_open_batches(requests)
    for memory, queue_limit in ("64M", 512), ("128M", 1024), ("2G", MAX_QUEUE_SIZE):
        check_queue_of_batches(memory, queue_limit)


def check_piped_tokens():
    """The tokens may come through a pipe, which can be read only once, and are checked there too."""
    for role, starts in (1, True), (7, False):
        with launched("data-piped", tokens="/dev/stdin") as relay:
            relay.stdin.write(f"bob 2 token-for-testing-bob\nbob {role} token-for-the-wall\n".encode())
            relay.stdin.close()
            assert is_listening(relay) == starts
            if starts:
                shut_down(relay)
            else:
                assert relay.wait(30) == 2


def check_crowding():
    """With room for eight connections, an auditor gets four, and the others can still work."""
    with running_relay("data-crowded", "64M"):
        auditors = [Client("ida") for _ in range(4)]
        Client("ida", is_greeted=False).expect("ERR too_many")
        engineer, reviewer, console = Client("ann"), Client("bob"), Client("books")
        assert engineer.ask("RUN post payroll 900000") == "OK 1"
        reviewer.send("APPROVE 1 post payroll 900000")
        console.expect("RUN 1 post payroll 900000")
        for auditor in auditors:
            auditor.expect("CONSOLE books", "QUEUED 1 ann post payroll 900000")


def check_full_relay():
    """Two names can take all eight connections, and a reviewer gets in once one has ended."""
    with running_relay("data-full", "64M"):
        engineers = [Client(name) for name in ["ann"] * 4 + ["dan"] * 4]
        refused = Client("bob", is_greeted=False)
        refused.expect("ERR busy")
        refused.expect_hang_up()
        engineers[-1].hang_up()
        time.sleep(1)
        Client("bob")


def check_missing_data():
    """With DATA_THERE=1, the relay starts on its data, but not once the folder has gone."""
    with running_relay("data-there") as relay:
        console, engineer = Client("books"), Client("ann")
        assert engineer.ask("RUN delete cash") == "OK 1"
        shut_down(relay)

    with running_relay("data-there", DATA_THERE="1") as relay:
        Client("bob").expect("HELD 1 ann high_score 10 0.00 delete cash")
        shut_down(relay)

    shutil.rmtree("data-there")
    with launched("data-there", DATA_THERE="1") as relay:
        assert not is_listening(relay) and relay.wait(30) == 2


def stall(name, text):
    """Signs in, sends the text if that works, and reads no more. The network holds little for it."""
    connection = socket.socket()
    connection.setsockopt(socket.SOL_SOCKET, socket.SO_RCVBUF, 4096)
    connection.setsockopt(socket.IPPROTO_TCP, socket.TCP_MAXSEG, 536)
    connection.settimeout(120)
    connection.connect(("127.0.0.1", PORT))
    connection.sendall(f"HELLO token-for-testing-{name}\n".encode())
    if connection.recv(1) == b"O":
        connection.sendall(text.encode())
    time.sleep(0.05)
    return connection


def check_stalling():
    """However a name's connections stall, they leave room for a reviewer and the console."""
    habits = [("ida", text) for text in ("", "QUE", "LOG 1\n" * 500)]
    habits += [("books", text) for text in ("", "OUT 1 " + "x" * 5000)]

    # With the right number of replies before it, the relay is left waiting to send its last words.
    for count in 15, 31, 47:
        for last in "nonsense\n", "nonsense\nQUEUE\n", "x" * 5000:
            habits.append(("ida", "RECORD 1\n" * count + last))

    for n, (name, text) in enumerate(habits):
        with running_relay(f"data-stalled-{n}", "64M"):
            engineer = Client("ann")
            assert engineer.ask(f"RUN {LONGEST_ROUTINE}") == "OK 1"
            stalled = [stall(name, text) for _ in range(10)]
            present = sign_in_soon("bob"), sign_in_soon("books")


def main():
    write_settings()
    timed(check_piped_tokens)
    timed(check_missing_data)
    timed(check_crowding)
    timed(check_full_relay)
    timed(check_stalling)
    timed(check_full_queue)
    timed(check_flowing_output)
    timed(check_small_machines)
    timed(check_batches)


if __name__ == "__main__":
    main()
