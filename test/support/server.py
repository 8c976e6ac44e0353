"""Runs the built server for a script in test/, and calls it as the page would."""
import contextlib, http.client, json, os, re, socket, subprocess, tempfile, time, uuid

PASSWORD = "a-long-password"

with socket.create_server(("127.0.0.1", 0)) as probe:
    port = probe.getsockname()[1]

url = f"http://127.0.0.1:{port}"

def call(cookie, export, **arguments):
    connection = http.client.HTTPConnection("127.0.0.1", port, timeout=60)
    headers = {"content-type": "application/json", "idempotency-key": str(uuid.uuid4()),
               "origin": url, "cookie": cookie}
    connection.request("POST", f"/_calls/{export}", json.dumps(arguments), headers)
    reply = connection.getresponse()
    body = reply.read()
    assert reply.status == 200, (export, reply.status, body[:200])
    if export == "account/sign_in":
        return reply.getheader("set-cookie").split(";")[0]
    return json.loads(body or "null")

def eventually(attempt):
    for _ in range(300):
        try:
            return attempt()
        except (ConnectionError, IndexError):
            time.sleep(0.1)
    return attempt()

def sign_in(name):
    return call("", "account/sign_in", email=f"{name}@example.com", password=PASSWORD)

@contextlib.contextmanager
def running():
    """Gives Mia's cookie, and a function that invites a resident and returns their cookie and id."""
    def mailed_codes():
        with open(log.name) as printed:
            return re.findall(r"/reset#([\w-]+)", printed.read())

    def invite(name):
        earlier = len(mailed_codes())
        call(mia, "people/invite", name=name, email=f"{name}@example.com", role="resident")
        code = eventually(lambda: mailed_codes()[earlier])
        call("", "reset/set_password", code=code, password=PASSWORD)
        cookie = sign_in(name)
        return cookie, call(cookie, "account/me")["id"]

    with tempfile.TemporaryDirectory() as folder, open(f"{folder}/log", "w") as log:
        settings = {"PORT": str(port), "DATA": f"{folder}/data", "SMTP": "log",
                    "ADMIN_EMAIL": "mia@example.com", "ADMIN_PASSWORD": PASSWORD}
        server = subprocess.Popen(os.environ["PROGRAM"], env=os.environ | settings, stdout=log, stderr=log)
        try:
            mia = eventually(lambda: sign_in("mia"))
            yield mia, invite
        finally:
            server.kill()
            server.wait()
