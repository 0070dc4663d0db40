#!/usr/bin/env python3
# Sends the built server the largest post that it allows, with a long chain of replies below it. After a
# restart, one unreleased quake in that post still has to hide them all, and releasing it has to open them.
import contextlib
import http.client
import json
import os
import subprocess
import time
import uuid

PORT = int(os.environ["PORT"])
ADMIN = {"email": "admin@example.com", "password": "a-long-password"}
CODES = [f"S{sol:04}a" for sol in range(1428)]  # With spaces, these fill 10,000 characters.
REPLIES = 100


def request(method, path, body=None, headers={}):
    with contextlib.closing(http.client.HTTPConnection("127.0.0.1", PORT, timeout=60)) as connection:
        connection.request(method, path, body, headers)
        reply = connection.getresponse()
        return reply, reply.read()


class Client:
    cookie = ""

    def call(self, name, status=200, **arguments):
        headers = {"content-type": "application/json", "idempotency-key": str(uuid.uuid4())}
        if self.cookie:
            headers["cookie"] = self.cookie
        reply, body = request("POST", f"/_calls/{name}", json.dumps(arguments), headers)
        assert reply.status == status, (name, reply.status, body[:300])
        self.cookie = reply.getheader("set-cookie", self.cookie).split(";")[0]
        return json.loads(body)

    def release(self, codes):
        self.call("releases/set_dates", seen=self.call("releases/plan", chosen=codes, to="2020-01-01"))


@contextlib.contextmanager
def server(**settings):
    process = subprocess.Popen([os.environ["PROGRAM"]], env={**os.environ, **settings})
    try:
        for _ in range(300):
            with contextlib.suppress(OSError):
                if request("GET", "/healthz")[0].status == 200:
                    break
            time.sleep(0.1)
        yield
    finally:
        process.terminate()
        process.wait()


admin, visitor = Client(), Client()

with server():
    assert visitor.call("topics/list", search={})["topics"] == []

with server(ADMIN_EMAIL=ADMIN["email"], ADMIN_PASSWORD=ADMIN["password"]):
    admin.call("account/sign_in", **ADMIN)
    for code in CODES:
        admin.call("quakes/add", code=code, details={"recorded_on": "2019-01-01", "summary": ""})
    admin.release(CODES[:-1])

    largest = {"title": "é" * 150, "text": " ".join(CODES).ljust(10_000, ".")}
    admin.call("posts/add", 400, expected="undated", inherited=[], post={**largest, "text": largest["text"] + "."})
    topic = parent = admin.call("posts/add", expected="undated", inherited=[], post=largest)
    for _ in range(REPLIES):
        parent = admin.call(
            "posts/add", parent_id=parent, expected="undated", inherited=CODES, post={"text": "Yes"}
        )

with server():
    visitor.call("threads/get", 404, id=topic)
    holds = admin.call("holds/overview")["holds"]
    assert [(hold["code"], hold["posts"]) for hold in holds] == [(CODES[-1], REPLIES + 1)]

    admin.release(CODES[-1:])
    posts = visitor.call("threads/get", id=topic)["posts"]
    assert len(posts) == REPLIES + 1 and posts[0]["text"] == largest["text"]
