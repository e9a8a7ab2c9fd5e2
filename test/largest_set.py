#!/usr/bin/env python3
"""Takes the largest set there can be through the built server, from its order to its results.

It has 12 variants in 20 rounds, with the widest readings and the longest notes. The server is
killed and started again just after the lock. Its researcher then orders more, up to her limit.
"""
import http.cookiejar
import json
import os
import re
import subprocess
import time
import urllib.error
import urllib.request
import uuid

URL = os.environ["URL"]
PASSWORD = "a-long-password"
SETTINGS = {"ADMIN_EMAIL": "max@example.com", "ADMIN_PASSWORD": PASSWORD, "SMTP": "log"}
LONGEST_NOTE = "🦿" * 500
PLAN = {"title": "Everything", "measurement": "Force", "unit": "N", "rounds": 20}


def wait_for_log(pattern, count=1):
    for _ in range(600):
        with open("server.log") as log:
            found = re.findall(pattern, log.read())
        if len(found) >= count:
            return found[count - 1]
        time.sleep(0.1)
    raise TimeoutError(f"the server never logged {pattern}")


def start_server():
    with open("server.log", "w") as log:
        return subprocess.Popen(
            [os.environ["PROGRAM"]], env=os.environ | SETTINGS, stdout=log, stderr=log
        )


class Person:
    def __init__(self):
        cookies = urllib.request.HTTPCookieProcessor(http.cookiejar.CookieJar())
        self.opener = urllib.request.build_opener(cookies, urllib.request.ProxyHandler({}))

    def call(self, export, /, **arguments):
        headers = {"content-type": "application/json", "idempotency-key": uuid.uuid4().hex}
        body = json.dumps(arguments, ensure_ascii=False).encode()
        request = urllib.request.Request(f"{URL}/_calls/{export}", body, headers)
        with self.opener.open(request, timeout=30) as reply:
            return json.load(reply)

    def signed_in(self, name):
        self.call("account/sign_in", email=f"{name}@example.com", password=PASSWORD)
        return self


def invite_everyone():
    manager = Person().signed_in("max")
    for count, (name, role) in enumerate([("ann", "researcher"), ("tom", "technician")], 1):
        manager.call("people/invite", name=name, email=f"{name}@example.com", role=role)
        code = wait_for_log(r"/reset#([\w-]+)", count)
        Person().call("reset/set_password", code=code, password=PASSWORD)
        yield Person().signed_in(name)


def order_and_deliver(ann, tom):
    """Returns the set's id, and each variant's codes as the technician was shown them."""
    for number in range(12):
        description = {"name": f"Spring {number}", "specification": "x" * 200}
        tom.call("catalog/add", kind="spring", description=description)
    set_id = ann.call("orders/place", chosen=ann.call("catalog/list"), plan=PLAN)
    batches = tom.call("sets/overview", id=set_id)["work"]["labeling"]
    for batch in batches:
        tom.call("workshop/tick_batch", id=set_id, variant_id=batch["variant_id"])
    tom.call("workshop/deliver", id=set_id)
    return set_id, [[label["code"] for label in batch["labels"]] for batch in batches]


def reading_for(variant, round_number):
    return {"value": -1_000_000_000 + 100 * variant + round_number, "note": LONGEST_NOTE}


def record_and_lock(ann, set_id, key):
    for variant, codes in enumerate(key):
        for round_number, code in enumerate(codes):
            change = {"was": None, "now": reading_for(variant, round_number)}
            ann.call("bench/record", code=code, change=change)
    seen = ann.call("sets/overview", id=set_id)["work"]["testing"]
    ann.call("bench/lock", id=set_id, seen=seen)


def check_results(overview, key):
    assert len({code for codes in key for code in codes}) == 240
    for codes in key:
        assert [len(set(codes) & set(a_round)) for a_round in overview["rounds"]] == [1] * 20
    shown = [[part["reading"] for part in group["parts"]] for group in overview["work"]["revealed"]]
    assert shown == [[reading_for(variant, i) for i in range(20)] for variant in range(12)]
    assert [it["email"] for it in overview["key_access"]["accounts"]] == ["tom@example.com"]


def check_supplied(person, count):
    listed = person.call("catalog/list")
    assert person.call("supply/counts") == {variant["id"]: count for variant in listed}


def order_up_to_limit(ann):
    for _ in range(3):
        ann.call("orders/place", chosen=ann.call("catalog/list"), plan=PLAN)
    try:
        ann.call("orders/place", chosen=ann.call("catalog/list"), plan=PLAN)
    except urllib.error.HTTPError as refusal:
        assert "you may order 40 more parts" in json.load(refusal)["message"]
    else:
        raise AssertionError("she ordered 1,200 parts")


def main():
    server = start_server()
    try:
        wait_for_log(r"ready \d+")
        ann, tom = invite_everyone()
        set_id, key = order_and_deliver(ann, tom)
        record_and_lock(ann, set_id, key)

        server.kill()
        server.wait()
        server = start_server()
        wait_for_log(r"ready \d+")
        check_results(ann.call("sets/overview", id=set_id), key)
        order_up_to_limit(ann)
        check_supplied(tom, 20)
    finally:
        server.kill()
        server.wait()


if __name__ == "__main__":
    main()
