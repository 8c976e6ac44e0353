#!/bin/sh
# Fills both of a mediation's threads with the longest messages on the built server, and checks that
# each person still gets just their own.
exec python3 - <<'END'
import http.client, json, os, re, socket, subprocess, tempfile, time, uuid

def call(cookie, export, **arguments):
    connection = http.client.HTTPConnection("127.0.0.1", port, timeout=60)
    headers = {"content-type": "application/json", "idempotency-key": str(uuid.uuid4()),
               "origin": f"http://127.0.0.1:{port}", "cookie": cookie}
    connection.request("POST", f"/_calls/{export}", json.dumps(arguments), headers)
    reply = connection.getresponse()
    body = reply.read()
    assert reply.status == 200, (export, reply.status, body[:200])
    if export == "account/sign_in":
        return reply.getheader("set-cookie").split(";")[0]
    return json.loads(body or "null")

def eventually(attempt):
    for _ in range(300):
        try:
            return attempt()
        except (ConnectionError, IndexError):
            time.sleep(0.1)
    return attempt()

def sign_in(name):
    return call("", "account/sign_in", email=f"{name}@example.com", password="a-long-password")

def mailed_codes():
    with open(log.name) as printed:
        return re.findall(r"/reset#([\w-]+)", printed.read())

def invite(name):
    earlier = len(mailed_codes())
    call(mia, "people/invite", name=name, email=f"{name}@example.com", role="resident")
    code = eventually(lambda: mailed_codes()[earlier])
    call("", "reset/set_password", code=code, password="a-long-password")
    cookie = sign_in(name)
    return cookie, call(cookie, "account/me")["id"]

with socket.create_server(("127.0.0.1", 0)) as probe:
    port = probe.getsockname()[1]

with tempfile.TemporaryDirectory() as folder, open(f"{folder}/log", "w") as log:
    settings = {"PORT": str(port), "DATA": f"{folder}/data", "SMTP": "log",
                "ADMIN_EMAIL": "mia@example.com", "ADMIN_PASSWORD": "a-long-password"}
    server = subprocess.Popen(os.environ["PROGRAM"], env=os.environ | settings, stdout=log, stderr=log)
    try:
        mia = eventually(lambda: sign_in("mia"))
        (ann, ann_id), (bo, bo_id) = invite("ann"), invite("bo")
        id = call(mia, "mediations/open", topic="Noise", first_id=ann_id, second_id=bo_id)
        for cookie, resident_id, text in [(ann, ann_id, "😠" * 4000), (bo, bo_id, "😡" * 4000)]:
            for _ in range(500):
                call(cookie, "threads/write", id=id, resident_id=resident_id, text=text, purpose="pass_on")
            [thread] = call(cookie, "threads/list", id=id)
            assert [entry["text"] for entry in thread["entries"]] == [text] * 500

        assert [len(thread["entries"]) for thread in call(mia, "threads/list", id=id)] == [500, 500]
        [overview] = call(mia, "mediations/mine")
        assert [thread["drafts"] for thread in overview["waiting"]["threads"]] == [500, 500]
    finally:
        server.kill()
        server.wait()
END
