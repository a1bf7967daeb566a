#!/usr/bin/env python3
# Runs the built server, for what a simulation can't show: real sockets and a real disk.
import os
import secrets
import socket
import subprocess

PORT = int(os.environ["PORT"])
TOKEN = secrets.token_hex(16)


class Server:
    def __enter__(self):
        self.process = subprocess.Popen(
            [os.environ["PROGRAM"], "--listen", f"127.0.0.1:{PORT}"],
            env={**os.environ, "CAPTAINS": f"ayu:{TOKEN}"},
            stdout=subprocess.PIPE,
        )
        assert self.process.stdout.readline().startswith(b"listening"), "the server didn't start"
        return self.process

    def __exit__(self, *_):
        self.process.kill()
        self.process.wait()


class Captain:
    def __init__(self):
        self.socket = socket.create_connection(("127.0.0.1", PORT), timeout=60)
        self.lines = self.socket.makefile(encoding="utf-8")
        self.ok(f"AUTH {TOKEN}")

    def send(self, request):
        """Returns all of the reply's lines."""
        self.socket.sendall(f"{request}\n".encode())
        reply = []
        while not reply or not reply[-1].startswith(("OK", "ERR")):
            line = self.lines.readline()
            assert line, f"the server hung up on {request}"
            reply.append(line.rstrip("\n"))
        return reply

    def ok(self, request):
        """Returns the detail lines of a request that has to succeed."""
        *details, last = self.send(request)
        assert last == "OK", f"{request}: {last}"
        return details


with Server() as server:
    Captain().ok("STOP palu 0 fuel")
    server.terminate()
    assert server.wait(10) == 0, "the server didn't stop cleanly"
