"""What the scripts share: starting the built relay, and talking to it over real sockets. The runner
sets PROGRAM and PORT. This file has no #! line, so it isn't run as a script itself."""
import contextlib
import hashlib
import json
import os
import socket
import subprocess
import threading
import time

PORT = int(os.environ["PORT"])
MAX_TEXT_SIZE = 4096
MAX_QUEUE_SIZE = 10_000
MAX_BATCH_SIZE = 500
LONGEST_TITLE = "t" * MAX_TEXT_SIZE
LONGEST_TEXTS = [f"post cash 50 n{n} ".ljust(MAX_TEXT_SIZE, "x") for n in range(MAX_BATCH_SIZE)]
ROLES = {"ann": 1, "dan": 1, "eve": 1, "bob": 2, "ida": 3, "books": 4}
ROLES |= {f"bob{n}": 2 for n in range(1, 100)} | {f"ida{n}": 3 for n in range(10)}
ROLES |= {f"ann{n}": 1 for n in range(128)}
POLICY = {
    "hold_at": 10,
    "session_limit": {"points": 20, "amount": 1000},
    "verbs": {
        "status": {"points": 0},
        "delete": {"points": 10, "takes": ["target"]},
        "show": {"points": 0, "takes": ["target"]},
        "post": {"points": 2, "takes": ["target", "amount"], "memo": True},
    },
    "targets": {"*": 0, "payroll*": 8},
}


def write_settings():
    os.umask(0o077)
    with open("tokens", "w") as file:
        file.writelines(f"{name} {role} token-for-testing-{name}\n" for name, role in ROLES.items())
    with open("policy", "w") as file:
        json.dump(POLICY, file)


@contextlib.contextmanager
def launched(data, tokens="tokens", **environment):
    """Starts the relay, which may refuse to listen, and kills it afterward if it's still running."""
    options = f"--listen 127.0.0.1:{PORT} --tokens {tokens} --policy policy --data {data}"
    with subprocess.Popen(
        [os.environ["PROGRAM"], *options.split()],
        stdin=subprocess.PIPE,
        stdout=subprocess.PIPE,
        env=os.environ | environment,
    ) as relay:
        try:
            yield relay
        finally:
            relay.kill()


def is_listening(relay):
    return relay.stdout.readline().startswith(b"listening")


@contextlib.contextmanager
def running_relay(data, memory="2G", **environment):
    with launched(data, STET_MEMORY=memory, **environment) as relay:
        assert is_listening(relay), "the relay didn't start"
        yield relay


def shut_down(relay):
    relay.terminate()
    assert relay.wait(30) == 0, "the relay didn't stop cleanly"


class Client:
    def __init__(self, name, is_greeted=True):
        self.socket = socket.create_connection(("127.0.0.1", PORT), timeout=120)
        self.file = self.socket.makefile("rb")
        self.send(f"HELLO token-for-testing-{name}")
        if is_greeted:
            self.expect(f"OK {name}")

    def send(self, line):
        self.socket.sendall(line.encode() + b"\n")

    def hang_up(self):
        self.file.close()
        self.socket.close()

    def send_in_background(self, lines):
        threading.Thread(target=lambda: [self.send(line) for line in lines], daemon=True).start()

    def read(self):
        line = self.file.readline()
        assert line, "the relay closed the connection"
        return line.decode().rstrip("\n")

    def expect(self, *lines):
        for expected in lines:
            line = self.read()
            assert line == expected, f"expected {expected[:80]!r}, got {line[:80]!r}"

    def expect_hang_up(self):
        with contextlib.suppress(ConnectionResetError):
            assert self.file.read() == b"", "the relay sent more"

    def reply(self):
        """Returns the next reply, skipping any events."""
        while not (line := self.read()).startswith(("OK", "ERR")):
            pass
        return line

    def ask(self, line):
        self.send(line)
        return self.reply()

    def ask_all(self, lines):
        """Sends the lines without waiting, and returns the reply to each."""
        self.send_in_background(lines)
        return [self.reply() for _ in lines]

    def events_until(self, last, listings=0):
        """Returns the events up to this one, without the full pages of LOG that were asked for."""
        events = []
        while listings > 0 or events[-1:] != [last]:
            line = self.read()
            if line == "OK 100" and listings > 0:
                listings -= 1
                assert all(self.read()[0].isdigit() for _ in range(100)), "a listing was split"
            else:
                events.append(line)
        return events


def sign_in_soon(name):
    """A connection that has ended may take the listener up to eight seconds to close."""
    for _ in range(100):
        client = Client(name, is_greeted=False)
        if client.read() == f"OK {name}":
            return client
        time.sleep(0.1)
    raise AssertionError(f"{name} is locked out")


def ask_until_full(engineer, lines):
    """Returns the replies up to the first refusal. That has to be queue_full, and halt the rest."""
    replies = engineer.ask_all(lines)
    for at, reply in enumerate(replies):
        if reply.startswith("ERR"):
            assert replies[at:] == ["ERR queue_full"] + ["ERR halted"] * (len(lines) - at - 1)
            return replies[: at + 1]
    return replies


def fill_queue(engineer, first, text=LONGEST_TEXTS[0]):
    """Queues the text until it's refused. The ids have to begin at `first`. Returns the last one."""
    *accepted, refusal = ask_until_full(engineer, [f"RUN {text}"] * (MAX_QUEUE_SIZE + 2))
    assert accepted == [f"OK {first + n}" for n in range(len(accepted))]
    assert refusal == "ERR queue_full"
    return first + len(accepted) - 1


def batch_lines(texts):
    return [f"BATCH {LONGEST_TITLE}"] + [f"ADD {text}" for text in texts]


def send_batch(engineer, texts=LONGEST_TEXTS, end=True):
    """Returns the replies up to the first refusal, so the last is END's if all the rest were OK."""
    return ask_until_full(engineer, batch_lines(texts) + (["END"] if end else []))


def crowd_with_batches(engineers):
    """Each sends the longest batch with no END. Returns how many commands each got an OK for."""
    return [send_batch(engineer, end=False)[1:].count("OK") for engineer in engineers]


def digest(texts):
    return hashlib.sha256("".join(f"{text}\n" for text in texts).encode()).hexdigest()


def print_lines(console, id, count, texts):
    """Repeats a thousand texts, until there have been `count` lines."""
    block = "".join(f"OUT {id} {text}\n" for text in texts).encode()
    for _ in range(count // 1000):
        console.socket.sendall(block)


def timed(check):
    began = time.monotonic()
    check()
    print(f"{check.__name__}: {time.monotonic() - began:.1f} s")
