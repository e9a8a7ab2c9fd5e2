#!/usr/bin/env python3
"""Replaces every part of the largest set three times, through the built server.

Each of its 960 parts gets a reading with the longest note, and each request has the longest reason.
The server is killed and started again just after the lock.
"""
from largest_set import (
    LONGEST_NOTE,
    Person,
    check_results,
    check_supplied,
    invite_everyone,
    order_and_deliver,
    record_and_lock,
    start_server,
    wait_for_log,
)

SET_ASIDE = {"value": 1_000_000_000, "note": LONGEST_NOTE}


def replace_every_part(ann, tom, set_id, key):
    """Returns each variant's new codes, as the technician was shown them."""
    for codes in key:
        for code in codes:
            ann.call("bench/record", code=code, change={"was": None, "now": SET_ASIDE})
            ann.call("replacements/ask", code=code, reason=LONGEST_NOTE)

    overview = tom.call("sets/overview", id=set_id)
    assert overview["summary"]["reading_count"] == 0
    waiting = [it["code"] for it in overview["replacements"] if it.get("delivery") is None]
    for code in waiting:
        tom.call("workshop/tick", code=code, is_on_part=True)
    tom.call("workshop/deliver_replacements", id=set_id, seen=waiting)
    return [[label["code"] for label in batch["labels"]] for batch in overview["work"]["labeling"]]


def check_replaced_parts(overview, earlier_keys):
    assert len({it["code"] for it in overview["replacements"]}) == 720
    for variant, group in enumerate(overview["work"]["revealed"]):
        for round_number, part in enumerate(group["parts"]):
            codes = [key[variant][round_number] for key in earlier_keys]
            assert part["replaces"] == [{"code": code, "reading": SET_ASIDE} for code in codes]


server = start_server()
try:
    wait_for_log(r"ready \d+")
    ann, tom = invite_everyone()
    set_id, first_key = order_and_deliver(ann, tom)
    keys = [first_key]
    for _ in range(3):
        keys.append(replace_every_part(ann, tom, set_id, keys[-1]))
    manager = Person().signed_in("max")
    check_supplied(tom, 80)
    check_supplied(manager, 20)
    record_and_lock(ann, set_id, keys[-1])

    server.kill()
    server.wait()
    server = start_server()
    wait_for_log(r"ready \d+")
    overview = ann.call("sets/overview", id=set_id)
    check_results(overview, keys[-1])
    check_replaced_parts(overview, keys[:-1])
    check_supplied(tom, 80)
    check_supplied(manager, 80)
finally:
    server.kill()
    server.wait()
