#!/usr/bin/env python3
"""Fills the server's memory of senders, and checks that it has room again a minute later.

After `stet build`, run: PROGRAM=tmp/main PORT=9000 slow/forgets_senders.py
"""
import json
import os
import socket
import subprocess
import time

PORT = int(os.environ["PORT"])


def ask(source, request):
    with socket.socket(socket.AF_INET, socket.SOCK_DGRAM) as client:
        client.settimeout(10)
        client.bind((source, 0))
        client.sendto(request.encode(), ("127.0.0.1", PORT))
        return json.loads(client.recv(65535))


command = [os.environ["PROGRAM"], "--port", str(PORT), "--paused"]
with subprocess.Popen(command, stdout=subprocess.PIPE) as server:
    try:
        assert server.stdout.readline() == b"ready\n"
        for i in range(100_000):
            assert ask(f"127.{1 + (i >> 16)}.{(i >> 8) & 255}.{i & 255}", "1 level 2000")["ok"]
        assert ask("127.0.0.1", "1 hold")["error"] == "busy"
        time.sleep(61)
        started = time.monotonic()
        assert ask("127.0.0.1", "2 hold")["ok"]
        print(f"Forgetting them took {(time.monotonic() - started) * 1000:.0f} ms.")
    finally:
        server.kill()
