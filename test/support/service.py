"""The built server, and a client for one of its clubs."""
import http.client
import json
import os
import subprocess
import time


class Server:
    """Runs the built program for the length of a `with` block, with these environment variables.

    If the block passes, the program then has to stop cleanly, whatever it was left doing.
    """

    def __init__(self, **settings):
        self.environment = os.environ | settings

    def __enter__(self):
        self.start()
        return self

    def __exit__(self, failure, *_):
        try:
            if not failure:
                self.stop_cleanly()
        finally:
            self.kill()

    def start(self):
        self.process = subprocess.Popen([os.environ["PROGRAM"]], stdout=subprocess.PIPE, env=self.environment)
        assert self.process.stdout.readline(), "the server didn't start"

    def kill(self):
        self.process.kill()
        self.process.wait()

    def stop_cleanly(self):
        self.process.terminate()
        assert self.process.wait(60) == 0, "the server didn't stop cleanly"


class Club:
    def __init__(self, name, is_new=True):
        self.headers = {"content-type": "application/json"}
        account = json.dumps({"name": name, "password": "a long password"})
        joined = self.send("POST", "/join" if is_new else "/login", account)
        self.headers["cookie"] = joined.getheader("set-cookie").split(";")[0]
        if is_new:
            self.send("POST", "/clubs", '{"name":"Club"}')
        self.path = "/clubs/" + json.load(self.send("GET", "/clubs"))["items"][0]["id"]

    def send(self, method, path, body=None, status=None):
        connection = http.client.HTTPConnection("127.0.0.1", int(os.environ["PORT"]), timeout=120)
        connection.request(method, path, body, self.headers)
        reply = connection.getresponse()
        assert reply.status == status or (not status and reply.status < 300), (path, reply.read())
        return reply

    def get(self, path):
        return json.load(self.send("GET", self.path + path))

    def text(self, path):
        return self.send("GET", self.path + path).read().decode("utf-8-sig")

    def add(self, path, body):
        return json.load(self.send("POST", self.path + path, body))["id"]

    def remove(self, path):
        self.send("DELETE", self.path + path, status=204)

    def start(self, rule_set, log):
        return "/replays/" + self.add("/replays", json.dumps({"rule_set": rule_set, "log": log}))

    def wait_for(self, replay, frames):
        deadline = time.monotonic() + 300
        while (report := self.get(replay))["frames_done"] < frames:
            assert time.monotonic() < deadline, "the replay is stuck"
            time.sleep(0.01)
        return report


def versus(first, second):
    return f"{first}/compare/{second.split('/')[-1]}"
