"""The built server and a client for it, for the scripts in this folder."""
import http.client
import json
import os
import subprocess
import time

LOGIN = {"name": "eleri", "password": "cyfrinair eleri"}


class Server:
    def __init__(self):
        settings = {"EDITOR_NAME": LOGIN["name"], "EDITOR_PASSWORD": LOGIN["password"]}
        self.process = subprocess.Popen(
            [os.environ["PROGRAM"]],
            env={**os.environ, **settings},
            stdout=subprocess.PIPE,
            stderr=open("server.log", "a"),
        )
        assert self.process.stdout.readline(), "the server didn't start"
        self.connection = http.client.HTTPConnection("127.0.0.1", int(os.environ["PORT"]))
        self.headers = {"content-type": "application/json"}

    def __enter__(self):
        return self

    def __exit__(self, *_):
        self.process.kill()
        self.process.wait()

    def log_in(self):
        self.headers["authorization"] = "Bearer " + self.call("POST", "/login", LOGIN)["token"]

    def call(self, method, path, body=None, status=200):
        began = time.monotonic()
        self.connection.request(method, path, body and json.dumps(body), self.headers)
        reply = self.connection.getresponse()
        text = reply.read()
        assert reply.status == status, f"{method} {path}: {reply.status} {text[:200]}"
        if (seconds := time.monotonic() - began) > 0.25:
            print(f"{method} {path} took {seconds:.1f} s")
        return text and json.loads(text)

    def write(self, issue, page, text, status=201, title="Stori"):
        draft = {"title": title, "pages": [{"number": page, "text": text}]}
        return self.call("POST", f"/issues/{issue}/articles", draft, status)

    def list(self, path, field):
        items, cursor = [], ""
        while cursor is not None:
            page = self.call("GET", f"{path}?limit=100&cursor={cursor}")
            items += page[field]
            cursor = page.get("next")
        return items

    def index(self):
        return self.list("/index", "entries")

    def make_standing_choice(self, question, headings, status=200):
        path = f"/articles/{question['article']['id']}/proposals/{question['id']}"
        return self.call("PUT", path, {"headings": headings, "standing": True}, status)


def batches(items, size):
    return [items[at:at + size] for at in range(0, len(items), size)]
