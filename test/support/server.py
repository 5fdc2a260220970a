"""Runs the built server for a script, and calls its exports."""
import contextlib
import http.client
import json
import os
import subprocess
import tempfile
import time
import uuid

PORT = int(os.environ["PORT"])
ACCOUNT = {"email": "ann@example.com", "password": "a-password"}


class Refused(Exception):
    pass


class Client:
    cookie = ""

    def call(self, export, **arguments):
        headers = {
            "content-type": "application/json",
            "origin": f"http://127.0.0.1:{PORT}",
            "idempotency-key": uuid.uuid4().hex,
            "cookie": self.cookie,
        }
        with contextlib.closing(http.client.HTTPConnection("127.0.0.1", PORT, timeout=60)) as link:
            body = json.dumps(arguments, ensure_ascii=False).encode()
            link.request("POST", f"/_calls/{export}", body, headers)
            reply = link.getresponse()
            text = reply.read().decode()
        if reply.status != 200:
            raise Refused(f"{reply.status} {text}")
        if cookies := reply.headers.get_all("set-cookie"):
            self.cookie = "; ".join(cookie.split(";")[0] for cookie in cookies)
        return json.loads(text)


def sign_in():
    client = Client()
    for _ in range(300):
        try:
            client.call("account/sign_in", **ACCOUNT)
            return client
        except ConnectionError:
            time.sleep(0.1)
    raise TimeoutError("the server didn't start")


@contextlib.contextmanager
def director(data_folder):
    """Serves that folder, and gives a director who is signed in."""
    settings = {
        "DATA": data_folder,
        "ADMIN_EMAIL": ACCOUNT["email"],
        "ADMIN_PASSWORD": ACCOUNT["password"],
    }
    with tempfile.TemporaryFile("w+") as log:
        server = subprocess.Popen(
            [os.environ["PROGRAM"]], env=os.environ | settings, stdout=log, stderr=log
        )
        try:
            yield sign_in()
        except Exception:
            log.seek(0)
            print(log.read()[-4000:])
            raise
        finally:
            server.terminate()
            server.wait()
