"""Builds this service at an earlier commit, and runs it. Use it from the project's top."""
import contextlib
import hashlib
import json
import os
import pathlib
import socket
import subprocess
import time
import urllib.request

DATE = {"type": "date"}
CENTS = {"type": "amount", "places": 2, "currency": ["$", "S/"]}


def build(commit):
    """Returns the program, which is kept in tmp/ for the next run."""
    folder = pathlib.Path("tmp", "at-" + commit).resolve()
    program = folder / "tmp" / "main"
    if not program.exists():
        folder.mkdir(parents=True, exist_ok=True)
        subprocess.run(f"git archive {commit} | tar -x -C '{folder}'", shell=True, check=True)
        subprocess.run(["stet", "build"], cwd=folder, check=True)
    return program


@contextlib.contextmanager
def serving(program, data):
    """Gives a client who's logged in as the administrator "first", and stops with SIGTERM."""
    with socket.socket() as free:
        free.bind(("127.0.0.1", 0))
        port = free.getsockname()[1]
    login = {"name": "first", "password": "first password"}
    settings = {"ADMIN_NAME": login["name"], "ADMIN_PASSWORD": login["password"]}
    env = {**os.environ, **settings, "PORT": str(port), "DATA": str(data)}
    with subprocess.Popen([program], env=env, stdout=subprocess.PIPE, stderr=subprocess.DEVNULL) as server:
        try:
            assert server.stdout.readline(), "the server didn't start"
            client = Client(port)
            client.token = client.call("/login", login)["token"]
            yield client
        finally:
            server.terminate()


class Client:
    """Works on the table "jobs". A refusal raises an error."""

    def __init__(self, port):
        self.port, self.token = port, None

    def call(self, path, body=None):
        headers = {"Content-Type": "application/json"}
        if self.token:
            headers["Authorization"] = "Bearer " + self.token
        sent = None if body is None else json.dumps(body).encode()
        request = urllib.request.Request(f"http://127.0.0.1:{self.port}{path}", sent, headers)
        with urllib.request.urlopen(request, timeout=60) as reply:
            return json.loads(reply.read() or "null")

    def new_steward(self, name):
        """Adds a steward, and returns a client who's logged in as them."""
        login = {"name": name, "password": name + " password"}
        self.call("/members", {**login, "role": "steward"})
        steward = Client(self.port)
        steward.token = steward.call("/login", login)["token"]
        return steward

    def add(self, field, texts):
        ids = []
        for at in range(0, len(texts), 1000):
            records = [{field: {"text": text}} for text in texts[at:at + 1000]]
            ids += self.call("/tables/jobs/records", {"records": records})["ids"]
        return ids

    def convert(self, field, texts, target):
        """Adds a field of these texts, and returns its conversion's path once that's idle."""
        if not self.call("/tables")["items"]:
            self.call("/tables", {"name": "jobs"})
        self.call("/tables/jobs/fields", {"name": field})
        self.add(field, texts)
        started = self.call(f"/tables/jobs/fields/{field}/conversions", {"to": target})
        conversion = "/conversions/" + started["id"]
        self.when_idle(conversion)
        return conversion

    def when_idle(self, conversion):
        for _ in range(12_000):
            shown = self.call(conversion)
            if not shown["is_working"]:
                return shown
            time.sleep(0.01)
        raise TimeoutError("the conversion is still working")

    def answer(self, conversion, shape, answer):
        group = hashlib.sha256(shape.encode()).hexdigest()[:32]
        self.call(f"{conversion}/groups/{group}/answers", {"answer": answer})

    def answer_record(self, conversion, at, answer):
        """Answers for one record by itself. `at` counts from 0."""
        draft = self.call(f"{conversion}/records")["items"][at]
        own = {"record": draft["record"], "text": draft["original"], "answer": answer}
        self.call(f"{conversion}/answers", {"answers": [own]})
