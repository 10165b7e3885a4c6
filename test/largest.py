#!/usr/bin/env python3
"""Runs the longest message and a long history through the built server, and times its replies."""
import http.client, json, os, re, subprocess, sys, tempfile, time, uuid

PORT = int(os.environ["PORT"])
HISTORY = int(os.environ.get("HISTORY", 500))  # how many practice messages to write
PASSWORD = "a-long-test-password"


class Person:
    def __init__(self):
        self.cookie = ""

    def call(self, export, **arguments):
        connection = http.client.HTTPConnection("127.0.0.1", PORT, timeout=60)
        connection.request("POST", f"/_calls/{export}", json.dumps(arguments), {
            "Content-Type": "application/json",
            "Cookie": self.cookie,
            "Idempotency-Key": str(uuid.uuid4()),
            "Origin": f"http://127.0.0.1:{PORT}",
        })
        reply = connection.getresponse()
        body = reply.read()
        assert reply.status < 300, f"{export}: {reply.status} {body}"
        cookies = reply.headers.get_all("Set-Cookie") or []
        self.cookie = "; ".join(cookie.split(";")[0] for cookie in cookies) or self.cookie
        return json.loads(body) if body else None

    def timed(self, export, **arguments):
        start = time.monotonic()
        result = self.call(export, **arguments)
        print(f"  {export}: {1000 * (time.monotonic() - start):.0f} ms")
        return result


def eventually(attempt):
    for _ in range(300):
        try:
            return attempt()
        except (ConnectionError, IndexError):
            time.sleep(0.1)
    sys.exit("the server didn't answer in time")


def signed_in(name):
    person = Person()
    person.call("account/sign_in", email=f"{name}@example.com", password=PASSWORD)
    return person


def invite(organizer, name, part, log_path):
    def codes():
        with open(log_path) as log:
            return re.findall(r"/reset#([\w.-]+)", log.read())

    earlier = len(codes())
    organizer.call("people/invite", name=name, email=f"{name}@example.com", part=part)
    Person().call("reset/set_password", code=eventually(lambda: codes()[earlier]), password=PASSWORD)
    return signed_in(name)


def first_version(message, text, leaves_marks=False):
    return {
        "was": {"text": message, "leaves_marks": False},
        "now": {"text": text, "leaves_marks": leaves_marks},
    }


def spoken(practice):
    sentence = practice["to_say"]
    return "".join(it["before"] + it["text"] for it in sentence["phrases"]) + sentence["ending"]


def play(log_path):
    dan = eventually(lambda: signed_in("dan"))
    dan.call("people/introduce_myself", name="Dan", part="learner")
    bisi, mama = invite(dan, "bisi", "relative", log_path), invite(dan, "mama", "elder", log_path)

    print(f"{HISTORY} messages, each with two versions and a dispute")
    message = "Mo lo oja lana, mo ra aso fun oko mi"
    versions = [
        (bisi, "Mo lọ sí ọjà lánàá, mo ra aṣọ fún ọkọ mi"),
        (mama, "Mo lọ ọjà lánàá, mo ra aṣọ fún ọkọ̀ mi"),
    ]
    for _ in range(HISTORY):
        message_id = dan.call("chat/send", text=message)
        for relative, text in versions:
            relative.call("versions/save", id=message_id, typed=first_version(message, text))
        dan.call("corrections/open", id=message_id, count=2)
    assert mama.timed("settling/open_count") == HISTORY
    assert [entry["times"] for entry in dan.timed("notebook/entries")] == [HISTORY, HISTORY]
    assert len(dan.timed("prompts/latest", count=50)) == 50

    print("a message of 500 words, with versions of 1,000 that differ on every one")
    message = "a " * 500
    message_id = dan.call("chat/send", text=message)
    for relative, text in [(bisi, "à " * 1000), (mama, "á " * 1000)]:
        relative.timed("versions/save", id=message_id, typed=first_version(message, text))
    dan.timed("corrections/open", id=message_id, count=2)
    assert dan.timed("corrections/of_message", id=message_id)["feedback"]["corrections"] == []
    cases = mama.timed("settling/cases", settled_limit=10, open_limit=10)
    assert len(cases["open"]) == 10 and cases["open_count"] == HISTORY + 501
    assert len(json.dumps(cases)) < 30_000
    cases = mama.timed("settling/cases", settled_limit=10, open_limit=10**6)
    assert len(cases["open"]) == HISTORY + 501

    print("a message of 250 words, with a version that splits every one in three")
    message = "aaa " * 250
    message_id = dan.call("chat/send", text=message)
    bisi.timed("versions/save", id=message_id, typed=first_version(message, "à á a " * 250))
    dan.timed("corrections/open", id=message_id, count=1000)
    practice = dan.timed("corrections/of_message", id=message_id)
    corrections = practice["feedback"]["corrections"]
    assert [correction["change"]["words"] for correction in corrections] == ["à á a"] * 250
    assert spoken(practice) == "à á a " * 250

    print("a message of 500 words, with a ticked version of 1,000 that changes every one")
    message = "a " * 500
    message_id = dan.call("chat/send", text=message)
    bisi.timed("versions/save", id=message_id, typed=first_version(message, "e " * 1000, True))
    waiting = mama.timed("settling/cases", settled_limit=0, open_limit=501)["open"]
    for case in waiting:
        dispute = case["hearing"]["dispute"]
        [change] = dispute["options"]
        call = mama.timed if case is waiting[-1] else mama.call
        marked = change["words"].replace("e", "ẹ́")
        call("settling/give_marks", message_id=message_id, seen=dispute, change=change, typed=marked)
    assert mama.timed("settling/open_count") == HISTORY + 501
    dan.timed("corrections/open", id=message_id, count=1000)
    practice = dan.timed("corrections/of_message", id=message_id)
    corrections = practice["feedback"]["corrections"]
    assert " ".join(it["change"]["words"] for it in corrections) == " ".join(["ẹ́"] * 1000)
    assert spoken(practice) == "ẹ́ " * 1000

    print("a message of 500 words, with a version that leaves out all but one")
    message = "b," + "a," * 499
    message_id = dan.call("chat/send", text=message)
    bisi.timed("versions/save", id=message_id, typed=first_version(message, "b"))
    dan.timed("corrections/open", id=message_id, count=1000)
    assert spoken(dan.timed("corrections/of_message", id=message_id)) == "b,"

    print("a message of 500 words, with versions that have the same 1,000 and are lined up afresh")
    message = "a." * 500
    message_id = dan.call("chat/send", text=message)
    for relative, text in [(bisi, "a a." * 500), (mama, "a " * 1000)]:
        relative.timed("versions/save", id=message_id, typed=first_version(message, text))
    assert mama.timed("settling/open_count") == HISTORY + 501
    dan.timed("corrections/open", id=message_id, count=1000)
    practice = dan.timed("corrections/of_message", id=message_id)
    assert {correction["votes"] for correction in practice["feedback"]["corrections"]} == {2}
    assert spoken(practice) == "a a." * 500


with tempfile.TemporaryDirectory() as folder:
    log_path = f"{folder}/log"
    settings = {
        "DATA": f"{folder}/data",
        "SMTP": "log",
        "ADMIN_EMAIL": "dan@example.com",
        "ADMIN_PASSWORD": PASSWORD,
    }
    with open(log_path, "w") as log:
        program = os.environ["PROGRAM"]
        server = subprocess.Popen([program], env=os.environ | settings, stdout=log, stderr=log)
    try:
        play(log_path)
    finally:
        server.terminate()
        server.wait()
