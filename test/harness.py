"""What the scripts use to run the built program, and to play its tablets."""
import os
import socket
import subprocess

PROGRAM, PORT = os.environ["PROGRAM"], int(os.environ["PORT"])
TOKENS = {f"tablet-{i}": os.urandom(16).hex() for i in range(40)}


class Server:
    """Serves a ledger for the length of a `with`, and then kills the server if it's still up."""

    def __init__(self, ledger, log=None, **settings):
        tablets = ",".join(f"{name}:{token}" for name, token in TOKENS.items())
        self.process = subprocess.Popen(
            [PROGRAM, "--ledger", ledger, "serve", "--listen", f"127.0.0.1:{PORT}"],
            env={**os.environ, "TABLETS": tablets, **settings},
            stdout=subprocess.PIPE,
            stderr=log,
        )

    def __enter__(self):
        assert self.process.stdout.readline().startswith(b"listening on")
        return self.process

    def __exit__(self, *_):
        self.process.kill()
        self.process.wait()


class Tablet:
    def __init__(self, name):
        self.socket = socket.create_connection(("127.0.0.1", PORT), timeout=60)
        self.replies = self.socket.makefile("r")
        assert self.ask(f"HELLO {TOKENS[name]}") == ["OK", name]

    def read(self):
        line = self.replies.readline()
        if not line.endswith("\n"):
            raise ConnectionError("the server hung up")
        return line.split()

    def ask(self, line):
        self.socket.sendall(f"{line}\n".encode())
        return self.read()

    def close(self):
        self.replies.close()
        self.socket.close()

    def leases(self):
        """Reads every page, and returns each key's block, standing and returned ranges."""
        found, command = {}, "LIST"
        while True:
            status, count, ending = self.ask(command)
            assert status == "OK"
            for _ in range(int(count)):
                key, *lease = self.read()
                assert key not in found
                found[key] = lease
            if ending == "end":
                return found
            command = f"LIST {key}"

    def ranges(self):
        """Reads every page of TRENCHES, and returns each line's words."""
        found, command = [], "TRENCHES"
        while True:
            status, count, ending = self.ask(command)
            assert status == "OK"
            found += [self.read() for _ in range(int(count))]
            if ending == "end":
                return found
            command = f"TRENCHES {ends(found[-1][1])[0]}"


def run_on(ledger, *words):
    """Runs a command that has to succeed, and returns the lines that it printed."""
    command = [PROGRAM, "--ledger", ledger, *words]
    return subprocess.run(command, check=True, stdout=subprocess.PIPE, text=True).stdout.splitlines()


def begin_ledger(ledger, first):
    run_on(ledger, "begin", str(first))


def ends(block):
    first, last = block.split("-")
    return int(first), int(last)
