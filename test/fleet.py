#!/usr/bin/env python3
"""Revises a vessel while planners ask the built server about it, and tries the largest vessel."""
import json
import threading
from concurrent.futures import ThreadPoolExecutor
from fractions import Fraction

from bodies import HEAVY_STACK, bay, feeder, in_bay, query
from serving import call, server


def file(name, replaces, roll, radius, bays):
    vessel = feeder(bays, replaces, roll, radius, breadth=100)
    return json.loads(call("/vessels/" + name, vessel, "PUT"))


def ask(stack, name, number):
    return json.loads(call("/answers", in_bay(stack, name, number)))


# A revision's number is in both its roll and its bay's limits, so an answer shows which it used.
def revise(revision):
    bays = [bay(2, racking=revision, pull=revision)]
    filed = file("skua", revision - 1, (5_000 + revision) / 1_000, 9.75, bays)
    assert filed["revision"] == revision, filed


def keep_asking():
    while not done.is_set():
        least = acknowledged
        particulars = ask(HEAVY_STACK, "skua", 2)["key"]["particulars"]
        revision = particulars["racking_limit_kn"]
        assert revision >= least, (least, particulars)
        assert particulars["roll_degrees"] == (5_000 + revision) / 1_000, particulars


with server():
    revise(1)
    acknowledged, done = 1, threading.Event()
    with ThreadPoolExecutor(8) as pool:
        planners = [pool.submit(keep_asking) for _ in range(8)]
        try:
            for revision in range(2, 201):
                revise(revision)
                acknowledged = revision
        finally:
            done.set()
        for planner in planners:
            planner.result()

    name = "z" * 40
    vessel = file(name, 0, 45, 4, [bay(999 - at, 50, 4999.999, 4999.999) for at in range(100)])
    assert [each["bay"] for each in vessel["bays"]] == list(range(900, 1000))
    quoted = [bay(999 - at, "5e1", "4.999999E+3", "4.999999E+3") for at in range(100)]
    assert file(name, 0, "4.5e1", "40e-1", quoted) == vessel
    tallest = query([1000] * 100, -50, 1000, 90)
    largest = ask(tallest, name, 999)
    assert len(largest["assessment"]["tiers"]) == 100 and largest["assessment"]["limit_exceeded"]

    # The greatest forces, against the least limits, give the greatest percent.
    file("weakest", 0, 45, 4, [bay(1, 50, 1, 1)])
    weakest = json.loads(call("/answers", in_bay(tallest, "weakest", 1)), parse_float=Fraction)
    pull = max(tier["corner_pull_kn"] for tier in weakest["assessment"]["tiers"])
    percent = int(pull * 100 + Fraction(1, 2))
    assert weakest["usage"] == {"percent": percent, "force": "corner_pull", "grade": "fail"}
    assert json.loads(call("/answers/" + weakest["id"]), parse_float=Fraction) == weakest

with server():
    assert json.loads(call("/vessels/skua"))["revision"] == 200
    assert json.loads(call("/vessels/" + name)) == vessel
    assert ask(tallest, name, 900) == largest
