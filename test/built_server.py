# How the scripts in this folder start the built server and call it.
import contextlib
import http.client
import json
import os
import subprocess
import time
import uuid

PORT = int(os.environ["PORT"])
ADMIN = {"email": "admin@example.com", "password": "a-long-password"}


def request(method, path, body=None, headers={}):
    with contextlib.closing(http.client.HTTPConnection("127.0.0.1", PORT, timeout=60)) as connection:
        connection.request(method, path, body, headers)
        reply = connection.getresponse()
        return reply, reply.read()


class Client:
    cookie = ""

    def call(self, name, status=200, **arguments):
        headers = {"content-type": "application/json", "idempotency-key": str(uuid.uuid4())}
        if self.cookie:
            headers["cookie"] = self.cookie
        reply, body = request("POST", f"/_calls/{name}", json.dumps(arguments), headers)
        assert reply.status == status, (name, reply.status, body[:300])
        self.cookie = reply.getheader("set-cookie", self.cookie).split(";")[0]
        return json.loads(body)

    def release(self, codes):
        self.call("releases/set_dates", seen=self.call("releases/plan", chosen=codes, to="2020-01-01"))


@contextlib.contextmanager
def server(**settings):
    process = subprocess.Popen([os.environ["PROGRAM"]], env={**os.environ, **settings})
    try:
        for _ in range(300):
            with contextlib.suppress(OSError):
                if request("GET", "/healthz")[0].status == 200:
                    break
            time.sleep(0.1)
        yield
    finally:
        process.terminate()
        process.wait()
