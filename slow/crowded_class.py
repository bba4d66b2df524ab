#!/usr/bin/env python3
"""Strangers fill a class to its limits, and its organiser removes the one who holds everything.

Each of 100 parents lists 50 things. One borrows everyone else's, keeps them longer and offers them
all on, and the rest each have 20 requests and 20 places in lines, so the removal rewrites every
item. Each item is lent only once, since 500 loans each would take hours. This takes a few minutes:

    stet build && slow/crowded_class.py tmp/main
"""
import datetime, http.client, json, os, re, subprocess, sys, tempfile, time

PORT = int(os.environ.get("PORT", 8391))
UNTIL = str(datetime.date.today() + datetime.timedelta(days=90))
SOONER = str(datetime.date.today() + datetime.timedelta(days=30))
LONGEST_NOTE = "\N{BABY}" * 400


class Parent:
    cookie = ""

    def call(self, path, **arguments):
        connection = http.client.HTTPConnection("127.0.0.1", PORT, timeout=120)
        body = json.dumps(arguments, ensure_ascii=False).encode()
        headers = {"content-type": "application/json", "cookie": self.cookie}
        connection.request("POST", f"/_calls/{path}", body, headers)
        reply = connection.getresponse()
        text = reply.read()
        connection.close()
        assert reply.status == 200, f"{path}: {reply.status} {text[:300]}"
        if cookies := reply.headers.get_all("set-cookie"):
            self.cookie = "; ".join(cookie.split(";")[0] for cookie in cookies)
        return json.loads(text)

    def timed(self, path, **arguments):
        start = time.monotonic()
        result = self.call(path, **arguments)
        print(f"{path}: {time.monotonic() - start:.2f} s", flush=True)
        return result


def wait_for(log, pattern):
    text = ""
    for _ in range(1000):
        text += log.read()
        if found := re.search(pattern, text):
            return found.group()
        time.sleep(0.02)
    sys.exit(f"the server never logged {pattern}: {text[-1000:]}")


def sign_up(name, log):
    parent = Parent()
    form = dict(name=name, email=f"{name}@example.com", password="a-long-password-9")
    log.read()
    parent.call("account/join", **form)
    parent.call("account/join", code=wait_for(log, r"\b[a-z0-9]{4}(-[a-z0-9]{4}){2}\b"), **form)
    return parent


def seen(parent, id):
    return parent.call("board/one", id=id)["item"]


def hand_over(id, owner, borrower):
    borrower.call("borrowing/ask", seen=seen(borrower, id), until=SOONER, message="")
    owner.call("holding/accept", id=id, seen=seen(owner, id)["asks"][0], reply="")
    borrower.call("borrowing/receive", seen=seen(borrower, id))


def fill_class(log):
    """Returns the organiser, the parent who holds everything, and the rest."""
    wait_for(log, f"port {PORT}")
    ann, hoarder, *others = everyone = [sign_up(f"parent{number}", log) for number in range(100)]
    ann.call("classes/start", time_zone="UTC", name="Buggy Fit")
    code = ann.call("classes/mine")["code"]
    details = dict(name=LONGEST_NOTE[:60], kind="carrying", about=LONGEST_NOTE)
    terms = dict(back_by=UNTIL, may_pass_on=True, care=LONGEST_NOTE)
    for parent in everyone[1:]:
        parent.call("classes/join", code=code)

    owned = {
        parent: [parent.call("owning/add", details=details, terms=terms) for _ in range(50)]
        for parent in everyone
    }
    del owned[hoarder]
    for owner, ids in owned.items():
        for id in ids:
            hand_over(id, owner, hoarder)
            hoarder.call("holding/keep_longer", seen=seen(hoarder, id), until=UNTIL)

    # Each is after the things of the parent before them.
    wanted = list(zip(others, owned.values()))
    for parent, ids in wanted:
        for id in ids[:20]:
            parent.call("waiting/join", seen=seen(parent, id))
    for ids in owned.values():
        for id in ids:
            hoarder.call("holding/pass_on", seen=seen(hoarder, id))
    for parent, ids in wanted:
        for id in ids[20:40]:
            parent.call("borrowing/ask", seen=seen(parent, id), until=UNTIL, message=LONGEST_NOTE)

    return ann, hoarder, others


def remove_hoarder(ann):
    # Her page can't show the Remove button without these.
    ann.timed("board/to_do")
    _, hoarder, *others = ann.timed("classes/mine")["parents"]
    ann.timed("leaving/remove_parent", id=hoarder["id"])
    assert ann.call("classes/mine")["parents"][1:] == others


if __name__ == "__main__":
    with tempfile.TemporaryDirectory() as folder, open(f"{folder}/log", "w") as output:
        settings = dict(os.environ, PORT=str(PORT), DATA=f"{folder}/data", SMTP="log")
        server = subprocess.Popen(sys.argv[1], env=settings, stdout=output, stderr=output)
        try:
            remove_hoarder(fill_class(open(f"{folder}/log"))[0])
        finally:
            server.terminate()
            server.wait()
