#!/usr/bin/env python3
"""Tries the built server with real sockets, a real clock and its largest inputs."""
import contextlib
import itertools
import json
import os
import socket
import subprocess
import time

PORT = int(os.environ["PORT"])
IDS = itertools.count(1)


@contextlib.contextmanager
def server(*flags):
    command = [os.environ["PROGRAM"], "--port", str(PORT), *flags]
    with subprocess.Popen(command, stdout=subprocess.PIPE) as process:
        try:
            assert process.stdout.readline() == b"ready\n"
            yield
            process.terminate()
            assert process.wait(10) == 0
        finally:
            process.kill()


def connect(source="127.0.0.1"):
    client = socket.socket(socket.AF_INET, socket.SOCK_DGRAM)
    client.settimeout(10)
    client.bind((source, 0))
    client.connect(("127.0.0.1", PORT))
    return client


def ask(client, request):
    client.send(request.encode())
    return json.loads(client.recv(65535))


def give(client, *commands):
    """Sends each command with a rising id, expects it to be accepted, and returns the status."""
    for command in commands:
        assert ask(client, f"{next(IDS)} {command}")["ok"], command
    return ask(client, "0 status")["status"]


def keeps_real_time():
    with server(), connect() as client:
        started = time.monotonic()
        before = ask(client, "1 status")["status"]["time_ms"]
        time.sleep(2)
        passed = ask(client, "2 status")["status"]["time_ms"] - before
        assert 1000 <= passed <= (time.monotonic() - started) * 1000 + 200, passed


def takes_the_largest_requests():
    with server("--paused"), connect() as client:
        client.send(b"1 ping".ljust(65507))
        assert ask(client, "2 ping".ljust(512)) == {"id": 2, "ok": True}
        give(client, "level 6000", "current 3000 60", "move 5000 5000", "holding bow_bank 0")
        give(client, *["advance 60"] * 10, "relay bow_bank", "advance 60")

        # Even with alarms on and the boat out, the status fits in one Ethernet frame.
        client.send(f"{2**63 - 1} status".encode())
        reply = client.recv(65535)
        assert len(reply) <= 1472 and "bow_bank" in json.loads(reply)["status"]["slipping"]
        assert json.loads(reply)["status"]["relaying"] == "bow_bank"


def tends_the_longest_lines():
    with server("--paused"), connect() as client:
        for winch in give(client)["winches"]:
            name, paid_out = winch["name"], winch["paid_out_mm"]
            give(client, f"length {name} 60000", f"pay {name} {56000 - paid_out}")
        adrift = give(client, *["advance 60"] * 6)
        assert [winch["on_drum_mm"] for winch in adrift["winches"]] == [4000] * 4
        back = give(client, "move 0 0", *["advance 60"] * 15)
        assert back["hull"]["measured_mm"] == {"along": 0, "out": 0} and back["slipping"] == []


def gives_way_to_the_shortest_line():
    with server("--paused"), connect() as client:
        for name in ["bow_river", "stern_bank", "stern_river"]:
            give(client, f"length {name} 60000")
        give(client, "level 3500", "pay bow_river 27000", "pay stern_bank 34000")
        give(client, "pay stern_river 27000", "haul bow_bank 15820", *["advance 60"] * 6)
        give(client, "length bow_bank 10000", "move 5000 5000")
        winches = give(client, *["advance 60"] * 10)["winches"]
        assert winches[0]["stopped_by"] == "reserved_turns"
        assert all(winch["tension_n"] <= 10_900 for winch in winches)


def obeys_concurrent_repeats_once():
    with server("--paused"), contextlib.ExitStack() as stack:
        clients = [stack.enter_context(connect()) for _ in range(40)]
        for client in clients * 2:
            client.send(b"1 advance 1")
        for client in clients * 2:
            assert json.loads(client.recv(65535))["ok"]
        assert ask(clients[0], "2 status")["status"]["time_ms"] == 40_000


def still_halts_when_full_of_senders():
    with server("--paused"), connect() as regular, connect() as latecomer:
        assert ask(regular, "1 stop")["ok"]
        for i in range(99_999):
            with connect(f"127.{1 + (i >> 16)}.{(i >> 8) & 255}.{i & 255}") as client:
                assert ask(client, "1 level 2000")["ok"]
        assert ask(latecomer, "1 move 0 100")["error"] == "busy"
        assert ask(latecomer, "2 gangway in_use")["ok"]
        assert ask(latecomer, "3 status")["status"]["gangway"]["in_use"]

        # A sender that's known is still remembered, and one that isn't is obeyed every time.
        for i in [2, 3]:
            assert ask(regular, f"{i} hold")["ok"]
            assert ask(regular, "1 stop")["error"] == "stale"
            assert ask(regular, "0 status")["status"]["mode"] == "automatic"
            assert ask(latecomer, "4 stop")["ok"]
            assert ask(regular, "0 status")["status"]["mode"] == "manual"


keeps_real_time()
takes_the_largest_requests()
tends_the_longest_lines()
gives_way_to_the_shortest_line()
obeys_concurrent_repeats_once()
still_halts_when_full_of_senders()
