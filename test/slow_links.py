#!/usr/bin/env python3
"""Runs the built programs over slow and distant links, with the system's real socket buffers.

DISTANT_MIB sets the size of the video that a distant office downloads.
"""
import contextlib
import datetime
import hashlib
import os
import pathlib
import queue
import socket
import subprocess
import threading
import time

PORT = int(os.environ["PORT"])
DISTANT_MIB = int(os.environ.get("DISTANT_MIB", "128"))
MIB = 1 << 20
TEN_MBIT, FAST = 1_250_000, float("inf")
EDITOR_TOKEN, OFFICE_TOKEN = "ann-0123456789abcdef", "oslo-0123456789abcdef"


class Link:
    """A proxy that buffers all that the server sends, as the worst of networks would."""

    def __init__(self, rate, round_trip=0):
        self.rate, self.round_trip, self.kit_bytes = rate, round_trip, 0
        self.listener = socket.create_server(("127.0.0.1", 0))
        self.port = self.listener.getsockname()[1]
        self.spawn(self.accept)

    def spawn(self, work, *arguments):
        def run():
            with contextlib.suppress(OSError):
                work(*arguments)

        threading.Thread(target=run, daemon=True).start()

    def accept(self):
        while True:
            office, _ = self.listener.accept()
            server, on_its_way = socket.create_connection(("127.0.0.1", PORT)), queue.Queue()
            self.spawn(self.pass_requests, office, server)
            self.spawn(self.take_replies, server.makefile("rb"), on_its_way)
            self.spawn(self.pass_replies, on_its_way, office)

    def pass_requests(self, office, server):
        while requests := office.recv(65536):
            server.sendall(requests)
        server.shutdown(socket.SHUT_WR)

    def take_replies(self, replies, on_its_way):
        for line in replies:
            body = replies.read(int(line.split()[2])) if line.startswith(b"DATA ") else b""
            self.kit_bytes += len(body)
            on_its_way.put((time.time() + self.round_trip, line + body))

    def pass_replies(self, on_its_way, office):
        arrival = 0
        while True:
            earliest, reply = on_its_way.get()
            arrival = max(arrival, earliest) + len(reply) / self.rate
            sleep_until(arrival)
            office.sendall(reply)


class Kit:
    """A folder kit with a logo and the news. Its office's folder has the kit's name."""

    def __init__(self, name):
        self.socket = socket.create_connection(("127.0.0.1", PORT), timeout=300)
        self.input = self.socket.makefile("r")
        self.name, self.version, self.files = name, 0, {}
        self.ask(f"EDITOR {EDITOR_TOKEN}")
        self.ask(f"FOLDER {name}")
        self.add("img/logo.svg", b"LOGO")
        self.add("news.txt", b"We buy Acme now")

    def ask(self, line, body=b""):
        self.socket.sendall(line.encode() + b"\n" + body)
        reply = self.input.readline()
        assert reply.startswith("OK"), (line, reply)

    def change(self, request, path, arguments="", body=b""):
        self.ask(f"{request} {self.name}/{path} {self.version} {arguments}", body)
        self.version += 1

    def add(self, path, text):
        self.change("ADD", path)
        self.change("EDIT", path, f"0 0 {len(text)}", text)
        self.files[path] = text

    def approve(self):
        listing = "".join(f"{sha256(self.files[path])}  {path}\n" for path in sorted(self.files))
        self.ask(f"APPROVE {self.name} {self.version} {sha256(listing.encode())}")
        self.version += 1

    def standing(self):
        self.ask(f"STATUS {self.name}")
        return self.input.readline().split()[0]

    def delivered(self):
        paths = [path for path in pathlib.Path(self.name).rglob("[!.]*") if path.is_file()]
        return {str(path.relative_to(self.name)): path.read_bytes() for path in paths}

    def running_office(self, link):
        options = ["--server", f"127.0.0.1:{link.port}", "--kit", self.name, "--cache", "cache", "--out", self.name]
        return running([f"{os.environ['BIN']}/office"] + options, TOKEN=OFFICE_TOKEN)

    def expect_news_soon_after(self, release):
        while not os.path.exists(f"{self.name}/news.txt"):
            assert time.time() < release + 5, "the news is late"
            time.sleep(0.01)
        print(f"the news, beside {self.name} videos: {time.time() - release:.2f} s", flush=True)

    def expect_complete(self, office):
        assert office.wait(300) == 0
        assert self.delivered() == self.files and self.standing() == "COMPLETE"


def sha256(data):
    return hashlib.sha256(data).hexdigest()


def sleep_until(moment):
    time.sleep(max(moment - time.time(), 0))


def timestamp(seconds):
    return datetime.datetime.fromtimestamp(seconds, datetime.timezone.utc).isoformat()


@contextlib.contextmanager
def running(command, **env):
    with subprocess.Popen(command, env=env, stdout=subprocess.PIPE, text=True) as process:
        try:
            yield process
        finally:
            process.kill()


def hidden_videos():
    kit, link = Kit("hidden"), Link(TEN_MBIT)
    for path in ["a.mp4", "z.mp4"]:
        kit.add(path, os.urandom(16 * MIB))
    release = time.time() + 6
    kit.change("MARK", "news.txt", f"7 11 {timestamp(release)}")
    for path in ["a.mp4", "z.mp4"]:
        kit.change("HIDE", path, timestamp(release))
    kit.approve()

    with kit.running_office(link) as office:
        assert "revision 1" in office.stdout.readline()
        kit.expect_news_soon_after(release)
        assert kit.delivered() == {"img/logo.svg": b"LOGO", "news.txt": b"We buy Acme now"}
        assert kit.standing() == "BEHIND"
        link.rate = FAST
        kit.expect_complete(office)
    assert link.kit_bytes == 32 * MIB + 19


def late_video():
    kit, link = Kit("late"), Link(TEN_MBIT)
    release = time.time() + 8
    kit.change("MARK", "news.txt", f"7 11 {timestamp(release)}")
    kit.approve()

    with kit.running_office(link) as office:
        assert "revision 1" in office.stdout.readline()
        kit.add("video.mp4", os.urandom(32 * MIB))
        kit.change("REMOVE", "img/logo.svg")
        del kit.files["img/logo.svg"]
        sleep_until(release - 3)
        kit.approve()
        kit.expect_news_soon_after(release)
        assert kit.delivered() == {"news.txt": b"We buy Acme now"}
    with kit.running_office(Link(FAST)) as office:
        kit.expect_complete(office)


def distant_office():
    """Asking for a MiB at a time would take 40 s."""
    kit = Kit("distant")
    kit.add("video.mp4", os.urandom(MIB) * DISTANT_MIB)
    kit.approve()
    start = time.time()
    with kit.running_office(Link(FAST, round_trip=0.3)) as office:
        office.wait(15 + DISTANT_MIB / 50)
        print(f"deliver {DISTANT_MIB} MiB from 300 ms away: {time.time() - start:.2f} s")
        kit.expect_complete(office)


def main():
    command = [os.environ["PROGRAM"], "--listen", f"127.0.0.1:{PORT}", "--data", "data"]
    with running(command, EDITORS=f"ann:{EDITOR_TOKEN}", OFFICES=f"oslo:{OFFICE_TOKEN}") as server:
        assert server.stdout.readline().startswith("listening")
        hidden_videos()
        late_video()
        distant_office()


main()
