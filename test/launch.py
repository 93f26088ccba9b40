#!/usr/bin/env python3
"""Runs a launch through the built programs, for what a simulation can't show: size and speed.

KIT_MIB sets the size of the large kit, and SPANS the number of holes in the other, up to 5000.
"""
import concurrent.futures
import contextlib
import filecmp
import hashlib
import os
import socket
import time

from helpers import MIB, NEVER, PORT, Busy, Client, Editor, running_office, running_server, sha256, timed, timestamp

KIT_MIB = int(os.environ.get("KIT_MIB", "256"))
SPANS = int(os.environ.get("SPANS", "500"))
OFFICES = [f"office{number}" for number in range(200)]
SMALL_SERVER_MEMORY, SMALL_SERVER_CONNECTIONS = "128M", 64


class Office(Client):
    """Speaks the protocol in place of the office's program."""

    def __init__(self, name):
        super().__init__("OFFICE", name)

    def check(self, arguments):
        """Returns the last line of the reply to a CHECK."""
        self.send(f"CHECK {arguments}")
        while (words := self.read_words())[0] == "SUM":
            pass
        return words

    def read_news(self):
        """Returns the frames that answer a SYNC, by address, and the lines of the plan."""
        frames = {}
        while (words := self.read_words())[0] != "PLAN":
            if words[0] == "DATA":
                frames[int(words[1])] = self.input.read(int(words[2]))
        return frames, [self.read_words() for _ in range(int(words[2]))]


def wait_until(condition):
    deadline = time.time() + 300
    while not condition():
        assert time.time() < deadline
        time.sleep(0.05)


def flip_bytes(path, offsets):
    with open(path, "r+b") as file:
        for offset in offsets:
            [byte] = os.pread(file.fileno(), 1, offset)
            os.pwrite(file.fileno(), bytes([byte ^ 1]), offset)


def large_kit(editor, processes):
    """Two offices preload a large kit, and the rest keep checking it until its release."""
    filler = os.urandom(MIB - 8)

    def blocks():
        return (b"%08d" % number + filler for number in range(KIT_MIB))

    def start_office(name):
        return processes.enter_context(running_office("large", name, out=f"{name}.kit"))

    secret = b"We buy Acme for $5bn."
    digest = hashlib.sha256()
    for number, block in enumerate(blocks()):
        digest.update(block[:100] + secret + block[100:] if number == 1 else block)
    digest = digest.hexdigest()
    span = f"{MIB + 100} {MIB + 100 + len(secret)}"

    editor.ask("CREATE large")
    with timed(f"upload {KIT_MIB} MiB"):
        editor.send(f"EDIT large 0 0 0 {KIT_MIB * MIB}")
        for block in blocks():
            editor.socket.sendall(block)
        assert editor.read_line() == "OK 1"
    editor.ask(f"EDIT large 1 {MIB + 100} {MIB + 100} {len(secret)}", secret)
    editor.ask(f"MARK large 2 {span} {NEVER}")
    approval_start = time.time()
    with timed("approve"):
        editor.ask(f"APPROVE large 3 {digest}")
    approval_time = time.time() - approval_start

    real = OFFICES[:2]
    offices = [start_office(name) for name in real]
    with timed("preload"):
        wait_until(lambda: all(editor.status("large")[n] == "READY" for n in real))
    assert all(os.path.getsize(f"{name}/large/bytes") == KIT_MIB * MIB for name in real)

    offices[0].kill()
    offices[0].wait()
    caches = [f"{name}/large/bytes" for name in real]
    flip_bytes(caches[0], [0, KIT_MIB * MIB // 2 - 1, KIT_MIB * MIB // 2, KIT_MIB * MIB - 1])
    offices[0] = start_office(real[0])
    with timed("check and mend a cache"):
        assert "is preloaded" in offices[0].stdout.readline()
    assert filecmp.cmp(*caches, shallow=False)

    release = time.time() + 3 + 2 * approval_time
    editor.ask(f"UNMARK large 4 {span}")
    editor.ask(f"MARK large 5 {span} {timestamp(release)}")
    editor.ask(f"APPROVE large 6 {digest}")

    def wait_for_release(name):
        office = Office(name)
        while (end := office.check(f"large 2 0 {KIT_MIB * MIB}")) == ["OK"]:
            pass
        assert end == ["ERR", "stale"], end
        office.send(f"SYNC large {KIT_MIB * MIB} 2")
        frames, plan = office.read_news()
        assert frames == {KIT_MIB * MIB: secret} and plan[-1] == ["SHA256", digest]
        return time.time() - release

    with concurrent.futures.ThreadPoolExecutor(len(OFFICES)) as pool:
        delays = list(pool.map(wait_for_release, OFFICES[2:]))
    print(f"{len(delays)} offices got the release after {min(delays):.3f} to {max(delays):.3f} s")
    assert 0 <= min(delays) and max(delays) < 10  # Finishing the checks would take far longer.

    with timed("assemble"):
        assert [office.wait(300) for office in offices] == [0, 0]
    for name in real:
        with open(f"{name}.kit", "rb") as file:
            assert hashlib.file_digest(file, "sha256").hexdigest() == digest
    assert [name for name, state in editor.status("large").items() if state == "COMPLETE"] == real


def many_spans(editor):
    """Every other byte is withheld, and all the offices assemble the kit at once."""
    text = os.urandom(2 * SPANS)
    digest = sha256(text)
    editor.ask("CREATE spans")
    editor.ask(f"EDIT spans 0 0 0 {len(text)}", text)
    with timed(f"mark {SPANS} spans"):
        for n in range(SPANS):
            editor.ask(f"MARK spans {n + 1} {2 * n} {2 * n + 1} {NEVER}")
    editor.ask(f"APPROVE spans {SPANS + 1} {digest}")

    offices = [Office(name) for name in OFFICES]
    for office in offices:
        office.send("SYNC spans 0 0")
        assert office.read_news()[0] == {0: text[1::2]}
        office.send(f"SYNC spans {SPANS} 1")

    editor.ask(f"UNMARK spans {SPANS + 2} 0 {len(text)}")
    editor.ask(f"APPROVE spans {SPANS + 3} {digest}")
    with timed("release and check"):
        for office in offices:
            frames, plan = office.read_news()
            held = text[1::2] + frames[SPANS]
            assert b"".join(held[int(at) :][: int(size)] for _, at, size in plan[:-1]) == text
            office.ask(f"DONE spans 2 {digest}")
    with timed("status"):
        assert set(editor.status("spans").values()) == {"COMPLETE"}


def connect_until_busy(name, use):
    """An office is owed half of the server's connections, once its old ones are seen to close."""
    connections = []

    def has_its_share():
        with contextlib.suppress(Busy):
            for _ in range(SMALL_SERVER_CONNECTIONS):
                connections.append(Office(name))
                use(connections[-1])
        return len(connections) >= SMALL_SERVER_CONNECTIONS // 2

    wait_until(has_its_share)
    return connections


def greedy_office(editor):
    """Whatever one office does with all the connections that it can open, others still get in."""
    editor.ask("CREATE small")
    editor.ask("EDIT small 0 0 0 4", b"news")
    editor.ask("MARK small 1 0 4 9998-01-01T00:00:00Z")
    editor.ask(f"APPROVE small 2 {sha256(b'news')}")

    uses = [
        lambda office: office.send("SYNC small 0 1"),  # It waits for news.
        lambda office: office.send("SYNC large 0 0"),  # It never reads the download.
        lambda office: office.socket.sendall(b"SYNC"),  # It never ends the line.
        lambda office: None,
    ]
    for version, use in enumerate(uses, start=3):
        held = connect_until_busy(OFFICES[0], use)
        others = [Editor()] + [Office(name) for name in OFFICES[1:20]]
        others[0].ask(f"MARK small {version} 0 4 {NEVER}")
        for client in others + held:
            client.close()


def connect_until_refused(name):
    connections = []
    with contextlib.suppress(Busy):
        while True:
            connections.append(Office(name))
    return connections


def postpone(editor):
    version, count = editor.ask("OUTLINE small")
    for _ in range(int(count)):
        editor.read_words()
    editor.ask(f"MARK small {version} 0 4 {NEVER}")


def expect_others_get_in(greedy, modest, stranger_count=0):
    """The greedy offices take all that they can, one after another, and keep it."""
    held = [client for name in greedy for client in connect_until_refused(name)]
    held += [socket.create_connection(("127.0.0.1", PORT)) for _ in range(stranger_count)]
    if stranger_count > 0:
        time.sleep(6)  # They have 5 s to sign in.
    held.append(Editor())
    postpone(held[-1])
    for name in modest:
        held.append(Office(name))
        held[-1].send("SYNC small 0 0")
        assert held[-1].read_news() == ({}, [["HOLE"]])
    for client in held:
        client.close()


def any_number_of_greedy_offices():
    """An editor always gets in, and so does each office if there's room for them all beside it."""
    room = SMALL_SERVER_CONNECTIONS
    for count in [2, 3, 10, room // 2, room - 10, room - 1, room, 200]:
        for greedy_count in {1, 2, count // 2, count - 1, count}:
            with running_server(OFFICES[:count], STET_MEMORY=SMALL_SERVER_MEMORY):
                modest = OFFICES[greedy_count:count] if count < room else []
                expect_others_get_in(OFFICES[:greedy_count], modest)


def main():
    with running_server(OFFICES), contextlib.ExitStack() as processes:
        large_kit(Editor(), processes)
        many_spans(Editor())

    with running_server(OFFICES, STET_MEMORY=SMALL_SERVER_MEMORY):
        greedy_office(Editor())

    for stranger_count in [0, 500]:
        with running_server(["oslo", "lima", "pune"], max_files=1024):
            expect_others_get_in(["oslo", "lima"], ["pune"], stranger_count)

    any_number_of_greedy_offices()


main()
