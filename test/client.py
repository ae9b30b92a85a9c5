# What the scripts here use to start the built server and call it.
import json, os, subprocess, time, urllib.error, urllib.request, uuid

URL = os.environ["URL"].rstrip("/")
OWNER = {"email": "owner@example.com", "password": "a-long-test-password"}
COLUMNS = b"time,speed,tws,twa\n"
cookie = ""


# `with Server() as server:` runs the built server, with the owner signed in, and always stops it.
class Server:
    def __enter__(self):
        try:
            self.start()
            sign_in(OWNER)
        except BaseException:
            self.kill()
            raise
        return self

    def __exit__(self, *_):
        self.kill()

    def start(self):
        settings = {"ADMIN_EMAIL": OWNER["email"], "ADMIN_PASSWORD": OWNER["password"], "SMTP": "log"}
        self.process = subprocess.Popen(
            [os.environ["PROGRAM"]], env=os.environ | settings, stderr=open("server.log", "a")
        )
        for _ in range(300):
            try:
                return urllib.request.urlopen(f"{URL}/healthz").close()
            except OSError:
                time.sleep(0.1)
        raise SystemExit("The server didn't start.")

    def kill(self):
        self.process.kill()
        self.process.wait()

    def crash_and_restart(self):
        self.kill()
        self.start()


# Later calls are made as this person.
def sign_in(account):
    global cookie
    cookie = ""
    call("account/sign_in", **account)


def call(path, **arguments):
    return post(path, json.dumps(arguments).encode(), "application/json")


# Calls a mutation that takes a `file`.
def upload(path, file, **arguments):
    parts = [
        (b'name="arguments"', json.dumps(arguments | {"file": 1}).encode()),
        (b'name="file"; filename="log.csv"', file),
    ]
    body = b"".join(b"--part\r\nContent-Disposition: form-data; %b\r\n\r\n%b\r\n" % it for it in parts)
    return post(path, body + b"--part--\r\n", "multipart/form-data; boundary=part")


# A log's line for a second of the day, to go under COLUMNS.
def log_line(day, second):
    return f"{day} {second // 3600:02}:{second // 60 % 60:02}:{second % 60:02},5.0,12,45\n".encode()


# The message that a change is refused with.
def refusal(change):
    try:
        change()
    except urllib.error.HTTPError as error:
        assert error.code == 400
        return json.load(error)["message"]
    raise SystemExit("It wasn't refused.")


def post(path, body, content_type):
    global cookie
    headers = {
        "Content-Type": content_type,
        "Cookie": cookie,
        "Idempotency-Key": str(uuid.uuid4()),
        "Origin": URL,
    }
    request = urllib.request.Request(f"{URL}/_calls/{path}", body, headers)
    with urllib.request.urlopen(request, timeout=30) as reply:
        cookie = reply.headers.get("Set-Cookie", cookie).split(";")[0]
        return json.loads(reply.read() or "null")
