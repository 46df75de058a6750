#!/usr/bin/env python3
"""Starts the server with README.md's own command for a public address, and calls it as its proxy would."""
import http.client
import json
import os
import re
import subprocess
import sys

sys.dont_write_bytecode = True
from support.service import Server

HOST = "radio.example"
PROXIED = {"host": HOST, "x-forwarded-for": "203.0.113.7", "origin": "https://" + HOST}


def readme_settings():
    with open(os.path.join(os.path.dirname(__file__), "../README.md")) as file:
        commands = re.findall(r"^    ((?:\w+=\S+ )+)tmp/main$", file.read(), re.MULTILINE)
    assert len(commands) == 1, "README.md should give one command for a public address"
    return dict(setting.split("=") for setting in commands[0].split())


def send(method, path, body=None, **headers):
    connection = http.client.HTTPConnection("127.0.0.1", int(os.environ["PORT"]), timeout=120)
    connection.request(method, path, body, PROXIED | {"content-type": "application/json"} | headers)
    return connection.getresponse()


def main():
    unencrypted = subprocess.run([os.environ["PROGRAM"]], env=os.environ | {"HOSTS": HOST}, capture_output=True, timeout=120)
    assert unencrypted.returncode == 2 and b"cookies would be sent unencrypted" in unencrypted.stderr

    with Server(**readme_settings()) as server:
        for route in "/join", "/login":
            reply = send("POST", route, json.dumps({"name": "ann", "password": "a long password"}))
            assert reply.status == 200, reply.read()
            cookie, *attributes = reply.getheader("set-cookie").split("; ")
            assert "Secure" in attributes
            assert send("POST", "/clubs", '{"name":"Club"}', cookie=cookie).status == 201
        assert send("GET", "/clubs", cookie=cookie, host="other.example").status == 421
        assert server.process.poll() is None


main()
