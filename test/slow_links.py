#!/usr/bin/env python3
"""Runs the built programs over slow and distant links, with the system's real socket buffers.

DISTANT_MIB sets the size of the video that a distant office downloads.
"""
import contextlib
import os
import pathlib
import queue
import socket
import threading
import time

from helpers import MIB, PORT, FolderEditor, files_in, running_office, running_server, sha256, sleep_until, timestamp

DISTANT_MIB = int(os.environ.get("DISTANT_MIB", "128"))
TEN_MBIT, FAST = 1_250_000, float("inf")
LOGO, NEWS = b"LOGO", b"We buy Acme now"


class Link:
    """A proxy that buffers all that the server sends, as the worst of networks would."""

    def __init__(self, rate, round_trip=0):
        self.rate, self.round_trip, self.kit_bytes = rate, round_trip, 0
        self.listener = socket.create_server(("127.0.0.1", 0))
        self.port = self.listener.getsockname()[1]
        self.spawn(self.accept)

    def spawn(self, work, *arguments):
        def run():
            with contextlib.suppress(OSError):
                work(*arguments)

        threading.Thread(target=run, daemon=True).start()

    def accept(self):
        while True:
            office, _ = self.listener.accept()
            server, on_its_way = socket.create_connection(("127.0.0.1", PORT)), queue.Queue()
            self.spawn(self.pass_requests, office, server)
            self.spawn(self.take_replies, server.makefile("rb"), on_its_way)
            self.spawn(self.pass_replies, on_its_way, office)

    def pass_requests(self, office, server):
        while requests := office.recv(65536):
            server.sendall(requests)
        server.shutdown(socket.SHUT_WR)

    def take_replies(self, replies, on_its_way):
        for line in replies:
            body = replies.read(int(line.split()[2])) if line.startswith(b"DATA ") else b""
            self.kit_bytes += len(body)
            on_its_way.put((time.time() + self.round_trip, line + body))

    def pass_replies(self, on_its_way, office):
        arrival = 0
        while True:
            earliest, reply = on_its_way.get()
            arrival = max(arrival, earliest) + len(reply) / self.rate
            sleep_until(arrival)
            office.sendall(reply)


def start_kit(name):
    editor = FolderEditor(name)
    editor.add("img/logo.svg", LOGO)
    editor.add("news.txt", NEWS)
    return editor


def delivered(kit):
    """The checksum of each file that's in place."""
    return {path: sha256(pathlib.Path(kit, path).read_bytes()) for path in files_in(kit, "[!.]*")}


def expect_news_soon_after(release, kit):
    while not os.path.exists(f"{kit}/news.txt"):
        assert time.time() < release + 5, "the news is late"
        time.sleep(0.01)
    print(f"the news, beside {kit} videos: {time.time() - release:.2f} s", flush=True)


def expect_complete(office, editor):
    assert office.wait(300) == 0
    assert delivered(editor.kit) == editor.digests and editor.status(editor.kit) == {"oslo": "COMPLETE"}


def hidden_videos():
    editor, link = start_kit("hidden"), Link(TEN_MBIT)
    for path in ["a.mp4", "z.mp4"]:
        editor.add(path, os.urandom(16 * MIB))
    release = time.time() + 6
    editor.change("MARK", "news.txt", f"7 11 {timestamp(release)}")
    for path in ["a.mp4", "z.mp4"]:
        editor.change("HIDE", path, timestamp(release))
    editor.approve()

    with running_office("hidden", port=link.port) as office:
        assert "revision 1" in office.stdout.readline()
        expect_news_soon_after(release, "hidden")
        assert delivered("hidden") == {"img/logo.svg": sha256(LOGO), "news.txt": sha256(NEWS)}
        assert editor.status("hidden") == {"oslo": "BEHIND"}
        link.rate = FAST
        expect_complete(office, editor)
    assert link.kit_bytes == 32 * MIB + 19


def late_video():
    editor, link = start_kit("late"), Link(TEN_MBIT)
    release = time.time() + 8
    editor.change("MARK", "news.txt", f"7 11 {timestamp(release)}")
    editor.approve()

    with running_office("late", port=link.port) as office:
        assert "revision 1" in office.stdout.readline()
        editor.add("video.mp4", os.urandom(32 * MIB))
        editor.remove("img/logo.svg")
        sleep_until(release - 3)
        editor.approve()
        expect_news_soon_after(release, "late")
        assert delivered("late") == {"news.txt": sha256(NEWS)}
    with running_office("late", port=Link(FAST).port) as office:
        expect_complete(office, editor)


def distant_office():
    """Asking for a MiB at a time would take 40 s."""
    editor = start_kit("distant")
    editor.add("video.mp4", os.urandom(MIB) * DISTANT_MIB)
    editor.approve()
    start = time.time()
    with running_office("distant", port=Link(FAST, round_trip=0.3).port) as office:
        office.wait(15 + DISTANT_MIB / 50)
        print(f"deliver {DISTANT_MIB} MiB from 300 ms away: {time.time() - start:.2f} s")
        expect_complete(office, editor)


def main():
    with running_server():
        hidden_videos()
        late_video()
        distant_office()


main()
