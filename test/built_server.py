# How the scripts in this folder start the built server and call it.
import contextlib
import http.client
import json
import os
import subprocess
import time
import uuid

PORT = int(os.environ["PORT"])
ADMIN = {"email": "admin@example.com", "password": "a-long-password"}
PNG_START = b"\x89PNG\r\n\x1a\n"


def request(method, path, body=None, headers={}):
    with contextlib.closing(http.client.HTTPConnection("127.0.0.1", PORT, timeout=60)) as connection:
        connection.request(method, path, body, headers)
        reply = connection.getresponse()
        return reply, reply.read()


# The content type and the body of a call that has files.
def multipart(arguments, files):
    boundary = uuid.uuid4().hex
    parts = [('name="arguments"', json.dumps({**arguments, "files": len(files)}).encode())]
    parts += [('name="files"; filename="plot.png"', contents) for contents in files]
    body = b"".join(
        f"--{boundary}\r\ncontent-disposition: form-data; {names}\r\n\r\n".encode() + contents + b"\r\n"
        for names, contents in parts
    )
    return f"multipart/form-data; boundary={boundary}", body + f"--{boundary}--\r\n".encode()


class Client:
    cookie = ""

    def call(self, name, status=200, files=[], **arguments):
        kind, body = multipart(arguments, files) if files else ("application/json", json.dumps(arguments))
        headers = {"content-type": kind, "idempotency-key": str(uuid.uuid4())}
        if self.cookie:
            headers["cookie"] = self.cookie
        reply, body = request("POST", f"/_calls/{name}", body, headers)
        assert reply.status == status, (name, reply.status, body[:300])
        self.cookie = reply.getheader("set-cookie", self.cookie).split(";")[0]
        return json.loads(body)

    def get(self, path):
        reply, body = request("GET", path, headers={"cookie": self.cookie} if self.cookie else {})
        return reply.status, body

    def release(self, codes):
        self.call("releases/set_dates", seen=self.call("releases/plan", chosen=codes, to="2020-01-01"))


@contextlib.contextmanager
def server(**settings):
    process = subprocess.Popen([os.environ["PROGRAM"]], env={**os.environ, **settings})
    try:
        for _ in range(300):
            with contextlib.suppress(OSError):
                if request("GET", "/healthz")[0].status == 200:
                    break
            time.sleep(0.1)
        yield
    finally:
        process.terminate()
        process.wait()
