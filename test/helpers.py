"""What the scripts share: clients for the protocol, and ways to run the built programs."""
import contextlib
import datetime
import hashlib
import os
import pathlib
import resource
import select
import socket
import subprocess
import time

PORT = int(os.environ["PORT"])
MIB = 1 << 20
NEVER = "9999-01-01T00:00:00Z"


def sha256(data):
    return hashlib.sha256(data).hexdigest()


def token(name):
    return f"{name}-0123456789abcdef"


def timestamp(seconds):
    return datetime.datetime.fromtimestamp(seconds, datetime.timezone.utc).isoformat()


def sleep_until(moment):
    time.sleep(max(moment - time.time(), 0))


@contextlib.contextmanager
def timed(label):
    start = time.time()
    yield
    print(f"{label}: {time.time() - start:.2f} s", flush=True)


def files_in(folder, pattern="*"):
    return sorted(str(path.relative_to(folder)) for path in pathlib.Path(folder).rglob(pattern) if path.is_file())


class Busy(Exception):
    pass


class Client:
    """A connection that has signed in."""

    def __init__(self, role, name):
        self.socket = socket.create_connection(("127.0.0.1", PORT), timeout=300)
        self.input = self.socket.makefile("rb")
        self.send(f"{role} {token(name)}")
        words = self.read_words()
        if words == ["ERR", "busy"]:
            self.close()
            raise Busy(name)
        assert words == ["OK"], words

    def close(self):
        self.input.close()
        self.socket.close()

    def send(self, line, body=b""):
        self.socket.sendall(line.encode() + b"\n" + body)

    def ask(self, line, body=b""):
        """Returns the words that follow OK."""
        self.send(line, body)
        words = self.read_words()
        assert words[:1] == ["OK"], (line, words)
        return words[1:]

    def has_reply(self):
        return bool(select.select([self.socket], [], [], 0)[0])

    def read_line(self):
        return self.input.readline().decode().removesuffix("\n")

    def read_words(self):
        return self.read_line().split()

    def read_lines(self):
        """Returns a reply of several lines, with its heading first."""
        heading = self.read_line()
        return [heading] + [self.read_line() for _ in range(int(heading.split()[2]))]


class Editor(Client):
    def __init__(self):
        super().__init__("EDITOR", "ann")

    def status(self, kit):
        _, count = self.ask(f"STATUS {kit}")
        return {name: state for state, _, name in (self.read_words() for _ in range(int(count)))}


class FolderEditor(Editor):
    """Makes a folder kit, and keeps track of its version and its files' checksums."""

    def __init__(self, kit):
        super().__init__()
        self.kit, self.version, self.digests = kit, 0, {}
        self.ask(f"FOLDER {kit}")

    def change(self, request, path, arguments="", body=b""):
        self.ask(f"{request} {self.kit}/{path} {self.version} {arguments}", body)
        self.version += 1

    def add(self, path, text):
        self.change("ADD", path)
        self.change("EDIT", path, f"0 0 {len(text)}", text)
        self.digests[path] = sha256(text)

    def remove(self, path):
        self.change("REMOVE", path)
        del self.digests[path]

    def checksum(self):
        return sha256("".join(f"{self.digests[path]}  {path}\n" for path in sorted(self.digests)).encode())

    def approve(self):
        self.ask(f"APPROVE {self.kit} {self.version} {self.checksum()}")
        self.version += 1


@contextlib.contextmanager
def running(command, env, **options):
    with subprocess.Popen(command, env=env, stdout=subprocess.PIPE, text=True, **options) as process:
        try:
            yield process
        finally:
            process.kill()


@contextlib.contextmanager
def running_server(offices=("oslo",), max_files=None, **settings):
    """The server has to stop cleanly at the end."""

    def limit_files():
        resource.setrlimit(resource.RLIMIT_NOFILE, (max_files, max_files))

    command = [os.environ["PROGRAM"], "--listen", f"127.0.0.1:{PORT}", "--data", "data"]
    env = {
        "EDITORS": f"ann:{token('ann')}",
        "OFFICES": ",".join(f"{name}:{token(name)}" for name in offices),
        **settings,
    }
    with running(command, env, preexec_fn=limit_files if max_files else None) as server:
        assert server.stdout.readline().startswith("listening")
        yield
        server.terminate()
        assert server.wait(10) == 0


def running_office(kit, name="oslo", port=PORT, out=None):
    """Its cache has the office's name. Unless `out` is given, its output has the kit's."""
    options = ["--server", f"127.0.0.1:{port}", "--kit", kit, "--cache", name, "--out", out or kit]
    return running([f"{os.environ['BIN']}/office"] + options, {"TOKEN": token(name)})
