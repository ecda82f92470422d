"""What the scripts share: starting the built server, calling it, and bringing files in."""
import contextlib
import http.client
import json
import os
import re
import subprocess
import time

PORT = int(os.environ["PORT"])
PASSWORD = "a-long-test-password"
HEADINGS = 'No.,Kind,Rock bed,"Size, mm",Completeness,Detail'
MAX_BYTES = 5_000_000


class Client:
    def __init__(self):
        self.connection = http.client.HTTPConnection("127.0.0.1", PORT, timeout=60)
        self.headers = {"content-type": "application/json", "origin": f"http://127.0.0.1:{PORT}"}

    def call(self, export, **arguments):
        return self.post(export, json.dumps(arguments), self.headers)

    def post(self, export, request, headers):
        self.connection.request("POST", f"/_calls/{export}", request, headers)
        reply = self.connection.getresponse()
        body = reply.read()
        assert reply.status < 300, (export, reply.status, body)
        if cookie := reply.getheader("set-cookie"):
            self.headers["cookie"] = cookie.split(";")[0]
        return json.loads(body) if body else None


def signed_in(name):
    client = Client()
    client.call("account/sign_in", email=f"{name}@example.com", password=PASSWORD)
    return client


def wait_for_log(pattern):
    for _ in range(300):
        with open("server.log") as log:
            if found := re.search(pattern, log.read()):
                return found
        time.sleep(0.1)
    raise SystemExit(f"The server never printed {pattern}")


@contextlib.contextmanager
def running_server():
    settings = {"ADMIN_EMAIL": "mary@example.com", "ADMIN_PASSWORD": PASSWORD, "SMTP": "log"}
    with open("server.log", "w") as log:
        server = subprocess.Popen(os.environ["PROGRAM"], env=os.environ | settings, stdout=log, stderr=log)
    try:
        wait_for_log("listening")
        yield
    finally:
        server.terminate()
        server.wait()


def invite(mary, name, role):
    mary.call("people/invite", name=name, email=f"{name}@example.com", role=role)
    code = wait_for_log(rf"(?s)\b{name}@example\.com.*?/reset#([\w.-]+)")[1]
    Client().call("reset/set_password", code=code, password=PASSWORD)


def fossil(kind, bed, size, completeness, detail):
    measures = {"size": size, "completeness": completeness, "detail": detail}
    return {"kind": kind, "bed": bed, "measures": measures}


@contextlib.contextmanager
def within(limit, label):
    """Prints how long the block took, and fails unless that's under `limit` seconds."""
    start = time.monotonic()
    yield
    seconds = time.monotonic() - start
    print(f"{label}: {seconds * 1000:.0f} ms")
    assert seconds < limit


def send_file(client, export, file, **arguments):
    parts = [
        ('name="arguments"', json.dumps({"file": 1, "lists_all": False} | arguments)),
        ('name="file"; filename="finds.csv"', file),
    ]
    form = "".join(f"--edge\r\ncontent-disposition: form-data; {name}\r\n\r\n{body}\r\n" for name, body in parts)
    headers = client.headers | {"content-type": "multipart/form-data; boundary=edge"}
    with within(5, f"{export}, {len(file):,} bytes"):
        return client.post(export, f"{form}--edge--\r\n".encode(), headers)


def bring_in(client, file, **arguments):
    """Returns the preview's plan and outlook, and the new numbers."""
    preview = send_file(client, "imports/preview", file, **arguments)
    numbers = send_file(client, "imports/confirm", file, fingerprint=preview["fingerprint"], **arguments)
    return *preview["reading"]["verdict"]["ready"], numbers


def file_of(rows, more=""):
    return "\n".join([HEADINGS + more, *rows])


def padded(rows):
    """Fills the rows' stories until the file is as large as it may be."""
    bare = len(file_of([f"{row}," for row in rows], ",Story"))
    share, rest = divmod(MAX_BYTES - bare, len(rows))
    return file_of([f"{row},{'x' * (share + (i < rest))}" for i, row in enumerate(rows)], ",Story")
