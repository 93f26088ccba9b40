#!/usr/bin/env python3
"""Runs kits of named files through the built programs, at full size and on a real disk.

VIDEO_MIB sets the size of the large file, and FILES the number of files in the other kit, up to 1000.
Each of those has SPANS marked spans, up to 5. LISTED_MIB sets the size of the file that LISTINGS
editors list at once.
"""
import contextlib
import hashlib
import os
import pathlib
import socket
import subprocess
import time

from helpers import (
    MIB, NEVER, PORT, Editor, FolderEditor, files_in, running_office, running_server, sha256, sleep_until, timed,
    timestamp, token,
)

VIDEO_MIB = int(os.environ.get("VIDEO_MIB", "256"))
FILES = int(os.environ.get("FILES", "1000"))
SPANS = int(os.environ.get("SPANS", "0"))
LISTED_MIB = int(os.environ.get("LISTED_MIB", "1024"))
LISTINGS = int(os.environ.get("LISTINGS", "16"))

# README.md gives these commands.
CHECKSUM_COMMAND = r"find . -type f | LC_ALL=C sort | xargs -r sha256sum | sed 's|  \./|  |' | sha256sum"
COMPARE_COMMANDS = r"""
echo 'LIST many' >&3
read -r ok version count <&3
diff <(head -n "$count" <&3) <(find . -type f | cut -c3- | LC_ALL=C sort | while read -r path; do
  echo $(wc -c <"$path") $(sha256sum <"$path" | cut -c1-64) "$path"
done)
"""


def expect_complete(office, editor):
    assert office.wait(300) == 0
    printed = subprocess.check_output(CHECKSUM_COMMAND, shell=True, cwd=editor.kit, text=True)
    assert printed.split()[0] == editor.checksum()


def differences(folder):
    """The paths of the server's lines that don't match the folder."""
    sign_in = f"exec 3<>/dev/tcp/127.0.0.1/{PORT}; echo 'EDITOR {token('ann')}' >&3; read -r ok <&3"
    done = subprocess.run(["bash", "-c", sign_in + COMPARE_COMMANDS], cwd=folder, capture_output=True, text=True)
    assert done.stderr == "" and done.returncode == (done.stdout != ""), done
    return [line.split()[3] for line in done.stdout.splitlines() if line.startswith("<")]


def bytes_moved(process):
    counts = dict(line.split(": ") for line in pathlib.Path(f"/proc/{process.pid}/io").read_text().splitlines())
    return int(counts["rchar"]) + int(counts["wchar"])


def large_video():
    editor = FolderEditor("video")
    editor.add("video.mp4", os.urandom(MIB) * VIDEO_MIB)
    editor.add("news.txt", b"We buy Acme now")
    editor.add("acme.txt", b"Price $5m")
    editor.change("MARK", "news.txt", f"7 11 {NEVER}")
    editor.change("HIDE", "acme.txt", NEVER)
    approval_start = time.time()
    editor.approve()
    approval_time = time.time() - approval_start

    with running_office("video") as office:
        with timed(f"deliver {VIDEO_MIB} MiB"):
            assert "revision 1" in office.stdout.readline()
        moved = bytes_moved(office)

        releases = [time.time() + 2 * approval_time + wait for wait in [5, 8]]
        first, second = map(timestamp, releases)
        editor.change("UNMARK", "news.txt", "7 11")
        editor.change("MARK", "news.txt", f"7 11 {first}")
        editor.change("UNHIDE", "acme.txt")
        editor.change("HIDE", "acme.txt", second)
        editor.approve()
        assert "revision 2" in office.stdout.readline()
        assert files_in("video") == ["video.mp4"]

        assert "revision 3" in office.stdout.readline()
        print(f"release a span: {time.time() - releases[0]:.3f} s")
        assert files_in("video") == ["news.txt", "video.mp4"]
        assert bytes_moved(office) - moved < MIB

        assert "revision 4 is complete" in office.stdout.readline()
        print(f"release a file: {time.time() - releases[1]:.3f} s")
        expect_complete(office, editor)


def many_files():
    """The paths are as long as they may be, and all the files come out of hiding at once."""
    editor = FolderEditor("many")
    paths = [f"{number % 50}/{number}".ljust(200, "x") for number in range(FILES - 2)] + ["-", "d/" * 99 + "ee"]
    with timed(f"add and hide {FILES} files"):
        for path in paths:
            editor.add(path, os.urandom(10))
            editor.change("HIDE", path, NEVER)
            for span in range(SPANS):
                editor.change("MARK", path, f"{2 * span} {2 * span + 1} {NEVER}")
    with timed("approve"):
        editor.approve()

    with running_office("many") as office:
        assert "revision 1" in office.stdout.readline()
        assert os.listdir("many") == []
        for path in paths:
            editor.change("UNHIDE", path)
        if SPANS > 0:
            editor.approve()
            for path in paths:
                editor.change("UNMARK", path, "0 10")
        editor.approve()
        with timed("deliver them"):
            expect_complete(office, editor)

    with timed("list them"):
        editor.send("LIST many")
        assert editor.read_lines()[1:] == [f"10 {editor.digests[path]} {path}" for path in sorted(paths)]
    pathlib.Path("many/-").write_text("wrong word")
    assert differences("many") == ["-"]

    for path in paths:
        editor.remove(path)
    editor.approve()
    with running_office("many") as office, timed("remove them"):
        expect_complete(office, editor)
    assert os.listdir("many") == []


def long_listings():
    """An edit, a marking and a release all happen while editors wait for their listings."""
    editor = FolderEditor("long")
    editor.add("news.txt", b"Hello press")
    editor.add("img/logo.svg", b"LOGO")
    editor.change("ADD", "Z")
    editor.change("ADD", "video.mp4")
    block, video = os.urandom(MIB), hashlib.sha256()
    editor.send(f"EDIT long/video.mp4 6 0 0 {LISTED_MIB * MIB}")
    for _ in range(LISTED_MIB):
        editor.socket.sendall(block)
        video.update(block)
    assert editor.read_line() == "OK 7"
    editor.version = 7

    listers = [Editor() for _ in range(LISTINGS)]
    other = FolderEditor("soon")
    other.add("news.txt", b"Acme")
    release = time.time() + 5
    other.change("HIDE", "news.txt", timestamp(release))
    other.approve()

    with running_office("soon") as office:
        assert "revision 1" in office.stdout.readline()
        sleep_until(release - 0.5)
        start = time.time()
        for lister in listers:
            lister.send("LIST long")
        time.sleep(0.1)
        with timed(f"edit during {LISTINGS} listings"):
            editor.change("EDIT", "news.txt", "6 11 5", b"world")
        editor.change("MARK", "img/logo.svg", f"0 1 {NEVER}")
        assert "revision 2 is complete" in office.stdout.readline()
        print(f"release during them: {time.time() - release:.3f} s")
        expect_complete(office, other)
    assert not any(lister.has_reply() for lister in listers)

    for lister in listers:
        heading, *lines = lister.read_lines()
        news = {"OK 7 4": b"Hello press", "OK 8 4": b"Hello world", "OK 9 4": b"Hello world"}[heading]
        assert lines == [
            f"0 {sha256(b'')} Z",
            "- - img/logo.svg",
            f"11 {sha256(news)} news.txt",
            f"{LISTED_MIB * MIB} {video.hexdigest()} video.mp4",
        ]
    print(f"list {LISTED_MIB} MiB for each: {time.time() - start:.2f} s")


def reply_to_plan(lines):
    """Acts as the server for one connection, and returns what the office says after the plan."""
    with socket.create_server(("127.0.0.1", 0)) as listener, running_office("odd", port=listener.getsockname()[1]):
        listener.settimeout(60)
        connection, _ = listener.accept()
        connection.settimeout(60)
        with connection, connection.makefile("r") as requests:
            assert requests.readline().startswith("OFFICE")
            connection.sendall(b"OK\n")
            assert requests.readline().startswith("SYNC")
            news = f"DATA 0 4 {sha256(b'evil')}\nevilPLAN 1 {len(lines)}\n" + "".join(f"{line}\n" for line in lines)
            connection.sendall(news.encode())
            with contextlib.suppress(ConnectionResetError):
                while (request := requests.readline()).startswith("CHECK"):
                    connection.sendall(b"OK\n")
                return request
            return ""


def hostile_plans():
    def whole(path):
        return [f"FILE {path}", "COPY 0 4", f"WHOLE {sha256(b'evil')}"]

    outside = pathlib.Path("outside/x").absolute()
    outside.parent.mkdir()
    outside.write_text("mine")
    assert reply_to_plan(whole("link/x")) == "HAVE odd 4\n"

    # A link in place of a file is replaced, and one in place of a folder is never followed.
    os.rename("odd/link", "moved")
    os.symlink(outside.parent, "odd/link")
    os.symlink(outside, "odd/a")
    assert reply_to_plan(whole("a") + ["FILE link/x", "HOLE"]) == "HAVE odd 4\n"
    assert pathlib.Path("odd/a").read_text() == "evil"

    escapes = ["../x", "../outside/x", outside, "b/../../outside/x", ".x", ""]
    refused = [whole(path) for path in escapes + ["link/x", "link/new/x"]]
    refused += [[f"FILE {path}", "HOLE"] for path in escapes]
    refused += [
        whole("b") + whole("b"),
        whole("b") + whole("b/c"),
        whole("b") + ["HOLE"],
        whole("b")[:2],
        ["COPY 0 4"] + whole("b"),
        whole("b") + [f"SHA256 {sha256(b'evil')}"],
        ["FILE c", "COPY 0 3", f"WHOLE {sha256(b'evil')}"],
    ]
    for plan in refused:
        assert reply_to_plan(plan) == "", plan
    assert os.listdir("outside") == ["x"] and outside.read_text() == "mine"
    assert not any(os.path.exists(path) for path in ["x", "odd/.x", "odd/c"])


def main():
    with running_server():
        large_video()
        many_files()
        long_listings()
    hostile_plans()


main()
