#!/usr/bin/env python3
# Runs the built server, for what a simulation can't show: real sockets, a real disk, and the
# largest tour that the limits allow.
import os
import secrets
import socket
import subprocess
from concurrent.futures import ThreadPoolExecutor

PORT = int(os.environ["PORT"])
TOKEN = secrets.token_hex(16)
STOPS = [f"stop-{number:027}" for number in range(500)]
RIDERS = [f"rider-{number:026}" for number in range(500)]
NOTE = "x" * 200


class Server:
    def __enter__(self):
        self.process = subprocess.Popen(
            [os.environ["PROGRAM"], "--listen", f"127.0.0.1:{PORT}"],
            env={**os.environ, "CAPTAINS": f"ayu:{TOKEN}"},
            stdout=subprocess.PIPE,
        )
        assert self.process.stdout.readline().startswith(b"listening"), "the server didn't start"
        return self.process

    def __exit__(self, *_):
        self.process.kill()
        self.process.wait()


class Captain:
    def __init__(self):
        self.socket = socket.create_connection(("127.0.0.1", PORT), timeout=60)
        self.lines = self.socket.makefile(encoding="utf-8")
        self.ok(f"AUTH {TOKEN}")

    def send(self, request):
        """Returns all of the reply's lines."""
        self.socket.sendall(f"{request}\n".encode())
        reply = []
        while not reply or not reply[-1].startswith(("OK", "ERR")):
            line = self.lines.readline()
            assert line, f"the server hung up on {request}"
            reply.append(line.rstrip("\n"))
        return reply

    def ok(self, request):
        """Returns the detail lines of a request that has to succeed."""
        *details, last = self.send(request)
        assert last == "OK", f"{request}: {last}"
        return details


def for_everyone(captain, verb):
    for at in range(0, len(RIDERS), 100):
        captain.ok(f"{verb} {' '.join(RIDERS[at:at + 100])}")


def report_sightings(riders):
    captain = Captain()
    for rider in riders:
        captain.ok(f"SEEN {rider} {NOTE}")


def check_teams(captain):
    """Tries the longest teams that fit on a line, and ends with the most that there can be."""
    longest = [" ".join(RIDERS[at:at + 124]) for at in range(0, 500, 124)]
    for team in longest:
        captain.ok(f"TEAM {team}")
    assert captain.send("KEEP")[:-1] == [f"crowded {team}" for team in longest]
    for_everyone(captain, "UNTEAM")
    assert captain.ok("TEAMS") == []

    captain.ok("GROUPSIZE 20")
    captain.ok(f"TEAM {RIDERS[1]} {RIDERS[0]}")
    teams = [line.split()[1:] for line in captain.ok("KEEP")]
    assert [len(team) for team in teams] == [20] * 25 and sorted(sum(teams, [])) == RIDERS
    assert (teams[0][0], teams[0][-1]) == (RIDERS[1], RIDERS[0])
    for rider in teams[0]:
        captain.ok(f"SKILL {rider} plain")
    assert captain.send("DEPART")[:-1] == [f"crowded {' '.join(teams[0])}"]
    for rider in teams[0][:2]:
        captain.ok(f"EXCUSE {rider} late")
    spares = [f"spare {rider} both" for team in teams[1:] for rider in team[1:-1]]
    assert captain.send("DEPART")[:-1] == [f"needs both {' '.join(teams[0][2:])}"] + spares
    for rider in teams[0]:
        captain.ok(f"SKILL {rider} both")

    for verb in ["HERE", "REFUEL", "UNTEAM"]:
        for_everyone(captain, verb)
    captain.ok("GROUPSIZE 2")
    plan = captain.ok("PLAN")
    assert len(captain.ok("KEEP")) == 250 and captain.ok("PLAN") == plan


with Server():
    captain = Captain()
    for number, stop in enumerate(STOPS):
        captain.ok(f"STOP {stop} {number * 200} fuel")
    for rider in RIDERS:
        captain.ok(f"RIDER {rider} 450 50 both")
    assert len(captain.ok("ROUTE")) == len(captain.ok("ROSTER")) == 500

    # Two dry pumps near the end make a gap that every rider is warned of.
    captain.ok(f"PUMP {STOPS[-3]} dry")
    captain.ok(f"PUMP {STOPS[-2]} dry")
    captain.ok("GROUPSIZE 2")
    captain.ok(f"ROLLCALL {STOPS[0]}")
    for_everyone(captain, "HERE")
    for_everyone(captain, "REFUEL")
    leg, *details = captain.ok("DEPART")
    assert leg == f"leg {STOPS[0]} {STOPS[2]} 400 fuel"
    groups = [line.split()[2:] for line in details if line.startswith("group ")]
    assert len(groups) == 250 and sorted(sum(groups, [])) == RIDERS
    assert sum(line.startswith("warning ") for line in details) == 500

    *short, refusal = captain.send(f"KM {STOPS[2]} 401")
    assert len(short) == 500 and refusal.startswith("ERR out-of-range")
    captain.ok(f"KM {STOPS[2]} 399")
    captain.ok(f"KM {STOPS[-1]} 100000")
    assert captain.ok("STATUS")[0] == f"leg {STOPS[0]} {STOPS[2]} 399 fuel"

    with ThreadPoolExecutor(50) as pool:
        list(pool.map(report_sightings, [RIDERS[at::50] for at in range(50)]))
    status = captain.ok("STATUS")

# The first server was killed, and this one starts from what it had saved.
with Server() as server:
    captain = Captain()
    assert captain.ok("STATUS") == status
    captain.ok(f"ROLLCALL {STOPS[2]}")
    missing = captain.ok("MISSING")
    assert len(missing) == 500 and all(line.endswith(f" at {NOTE}") for line in missing)
    assert captain.send("DEPART") == missing + ["ERR missing 500 riders not accounted for"]

    for_everyone(captain, "HERE")
    for_everyone(captain, "ABSENT")
    listed = captain.ok("MISSING")  # This is the largest reply.
    assert len(listed) == 1000 and all(line.endswith(f" at {STOPS[2]}") for line in listed[::2])
    assert listed[1::2] == [line.replace("missing", "earlier", 1) for line in missing]
    assert captain.ok("STATUS")[1:] == listed
    assert captain.send("DEPART") == listed + ["ERR missing 500 riders not accounted for"]

    for_everyone(captain, "HERE")
    assert captain.send("PLAN")[:-1] == [f"unknown {rider}" for rider in RIDERS]
    for_everyone(captain, "REFUEL")
    check_teams(captain)

    captain.ok(f"GAUGE {RIDERS[0]} 449")
    captain.ok("DEPART")
    captain.ok(f"PUMP {STOPS[3]} dry")
    gap = f" can't cover the 401 km from {STOPS[2]} to {STOPS[4]} "
    tanks = [line.split(gap)[1] for line in captain.ok("STATUS") if gap in line]
    assert tanks == ["with fuel 449"] + ["on a full tank"] * 499
    captain.ok(f"PUMP {STOPS[3]} fuel")
    captain.ok(f"ROLLCALL {STOPS[2]}")
    for verb in ["HERE", "REFUEL"]:
        for_everyone(captain, verb)

    captain.ok("DEPART")
    captain.ok(f"ROLLCALL {STOPS[3]}")
    for_everyone(captain, "HERE")
    captain.ok(f"KM {STOPS[3]} 649")
    assert captain.ok("STATUS")[1:] == [f"present {rider} fuel 200" for rider in RIDERS]
    captain.ok(f"KM {STOPS[3]} 600")
    assert captain.ok("STATUS")[1:] == [f"present {rider} fuel 249" for rider in RIDERS]
    assert captain.send(f"UNSTOP {STOPS[2]}")[-1].startswith("ERR stop-in-use")
    for rider in RIDERS:
        captain.ok(f"GAUGE {rider} 50")
    *short, refusal = captain.send("PLAN")
    assert len(short) == 500 and refusal.startswith("ERR out-of-range")
    for rider in RIDERS:
        captain.ok(f"WITHDRAW {rider} {NOTE}")
    assert len(captain.ok("STATUS")) == 501
    captain.ok("FINISH")
    captain.ok(f"DROP {RIDERS[0]}")
    assert len(captain.ok("TEAMS")) == 249
    captain.ok(f"UNSTOP {STOPS[0]}")

    server.terminate()
    assert server.wait(10) == 0, "the server didn't stop cleanly"
