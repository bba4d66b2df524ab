#!/usr/bin/env python3
"""Strangers fill a class with the largest requests, and its organiser removes one of them.

Each stranger lists 50 things and asks for everyone else's, so the removal rewrites every item.
This takes a few minutes, and a few GB of disk:

    stet build && slow/crowded_class.py tmp/main [STRANGERS]
"""
import datetime, http.client, json, multiprocessing, os, re, subprocess, sys, tempfile, time

PORT = int(os.environ.get("PORT", 8391))
UNTIL = str(datetime.date.today() + datetime.timedelta(days=90))
LONGEST_NOTE = "\N{BABY}" * 400


class Parent:
    cookie = ""

    def call(self, path, **arguments):
        connection = http.client.HTTPConnection("127.0.0.1", PORT, timeout=120)
        body = json.dumps(arguments, ensure_ascii=False).encode()
        headers = {"content-type": "application/json", "cookie": self.cookie}
        connection.request("POST", f"/_calls/{path}", body, headers)
        reply = connection.getresponse()
        text = reply.read()
        connection.close()
        assert reply.status == 200, f"{path}: {reply.status} {text[:300]}"
        if cookies := reply.headers.get_all("set-cookie"):
            self.cookie = "; ".join(cookie.split(";")[0] for cookie in cookies)
        return json.loads(text)

    def timed(self, path, **arguments):
        start = time.monotonic()
        result = self.call(path, **arguments)
        print(f"{path}: {time.monotonic() - start:.2f} s", flush=True)
        return result


def wait_for(log, pattern):
    text = ""
    for _ in range(1000):
        text += log.read()
        if found := re.search(pattern, text):
            return found.group()
        time.sleep(0.02)
    sys.exit(f"the server never logged {pattern}: {text[-1000:]}")


def sign_up(name, log):
    parent = Parent()
    form = dict(name=name, email=f"{name}@example.com", password="a-long-password-9")
    log.read()
    parent.call("account/join", **form)
    parent.call("account/join", code=wait_for(log, r"\b[a-z0-9]{4}(-[a-z0-9]{4}){2}\b"), **form)
    return parent


def ask_for(stranger, items):
    for item in items:
        stranger.call("borrowing/ask", seen=item, until=UNTIL, message=LONGEST_NOTE)


def play(log, count):
    wait_for(log, f"port {PORT}")
    ann, *strangers = [sign_up(f"parent{number}", log) for number in range(count + 1)]
    ann.call("classes/start", time_zone="UTC", name="Buggy Fit")
    code = ann.call("classes/mine")["code"]
    details = dict(name="Junk", kind="carrying", about="")
    terms = dict(back_by=UNTIL, may_pass_on=True, care="")
    for stranger in strangers:
        stranger.call("classes/join", code=code)
        for _ in range(50):
            stranger.call("owning/add", details=details, terms=terms)

    ids = [parent["id"] for parent in ann.call("classes/mine")["parents"][1:]]
    items = [card["item"] for card in ann.call("board/all")]
    others = [[item for item in items if item["owner"]["id"] != id] for id in ids]
    with multiprocessing.Pool(6) as pool:
        pool.starmap(ask_for, zip(strangers, others))

    ann.timed("leaving/remove_parent", id=ids[0])

    # Her page can't show the Remove button without these.
    ann.timed("board/to_do")
    assert [parent["id"] for parent in ann.timed("classes/mine")["parents"][1:]] == ids[1:]


if __name__ == "__main__":
    with tempfile.TemporaryDirectory() as folder, open(f"{folder}/log", "w") as output:
        settings = dict(os.environ, PORT=str(PORT), DATA=f"{folder}/data", SMTP="log")
        server = subprocess.Popen(sys.argv[1], env=settings, stdout=output, stderr=output)
        try:
            play(open(f"{folder}/log"), int(sys.argv[2]) if len(sys.argv) > 2 else 64)
        finally:
            server.terminate()
            server.wait()
