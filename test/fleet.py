#!/usr/bin/env python3
"""Revises a vessel while planners ask the built server about it, and tries the largest vessel."""
import json
import threading
from concurrent.futures import ThreadPoolExecutor
from fractions import Fraction

from serving import call, server

STACK = {
    "tier_weights_t": [24, 24, 24],
    "row_offset_m": -10,
    "stack_height_m": 7.8,
    "metacentric_height_m": 1.5,
}


def file(name, replaces, roll, radius, bays):
    vessel = {
        "replaces": replaces,
        "roll_degrees": roll,
        "roll_radius_m": radius,
        "breadth_m": 100,
        "bays": bays,
    }
    return json.loads(call("/vessels/" + name, vessel, "PUT"))


def bay(number, deck, limit):
    return {
        "bay": number,
        "deck_height_m": deck,
        "racking_limit_kn": limit,
        "corner_pull_limit_kn": limit,
    }


def ask(stack, name, number):
    return json.loads(call("/answers", {**stack, "vessel": name, "bay": number}))


# A revision's number is in both its roll and its bay's limits, so an answer shows which it used.
def revise(revision):
    filed = file("skua", revision - 1, (5_000 + revision) / 1_000, 9.75, [bay(2, 7.5, revision)])
    assert filed["revision"] == revision, filed


def keep_asking():
    while not done.is_set():
        least = acknowledged
        particulars = ask(STACK, "skua", 2)["key"]["particulars"]
        revision = particulars["racking_limit_kn"]
        assert revision >= least, (least, particulars)
        assert particulars["roll_degrees"] == (5_000 + revision) / 1_000, particulars


with server():
    revise(1)
    acknowledged, done = 1, threading.Event()
    with ThreadPoolExecutor(8) as pool:
        planners = [pool.submit(keep_asking) for _ in range(8)]
        try:
            for revision in range(2, 201):
                revise(revision)
                acknowledged = revision
        finally:
            done.set()
        for planner in planners:
            planner.result()

    name = "z" * 40
    vessel = file(name, 0, 45, 4, [bay(999 - at, 50, 4999.999) for at in range(100)])
    assert [each["bay"] for each in vessel["bays"]] == list(range(900, 1000))
    quoted = [bay(999 - at, "5e1", "4.999999E+3") for at in range(100)]
    assert file(name, 0, "4.5e1", "40e-1", quoted) == vessel
    tallest = {
        "tier_weights_t": [1000] * 100,
        "row_offset_m": -50,
        "stack_height_m": 1000,
        "metacentric_height_m": 90,
    }
    largest = ask(tallest, name, 999)
    assert len(largest["assessment"]["tiers"]) == 100 and largest["assessment"]["limit_exceeded"]

    # The greatest forces, against the least limits, give the greatest percent.
    file("weakest", 0, 45, 4, [bay(1, 50, 1)])
    weakest = json.loads(
        call("/answers", {**tallest, "vessel": "weakest", "bay": 1}), parse_float=Fraction
    )
    pull = max(tier["corner_pull_kn"] for tier in weakest["assessment"]["tiers"])
    percent = int(pull * 100 + Fraction(1, 2))
    assert weakest["usage"] == {"percent": percent, "force": "corner_pull", "grade": "fail"}
    assert json.loads(call("/answers/" + weakest["id"]), parse_float=Fraction) == weakest

with server():
    assert json.loads(call("/vessels/skua"))["revision"] == 200
    assert json.loads(call("/vessels/" + name)) == vessel
    assert ask(tallest, name, 900) == largest
