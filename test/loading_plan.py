#!/usr/bin/env python3
"""Sends the built server a large ship's loading plan and the largest query, and then kills it."""
import json
from concurrent.futures import ThreadPoolExecutor

from bodies import query
from serving import call, server


def ask(weights, row, height, gm):
    return json.loads(call("/answers", query(weights, row, height, gm)))


# 48 bays of 24 rows are loaded in four patterns, and tried at two adjacent doubles for the height.
patterns = [(24, 20, 12), (12, 20, 24), (28.5, 22, 18, 9, 4), (4,) * 10]
plan = [
    (patterns[bay % 4], (row - 11.5) * 2.5, len(patterns[bay % 4]) * 2.5, gm)
    for gm in (1.5, 1.5000000000000002)
    for row in range(24)
    for bay in range(48)
]

with server():
    with ThreadPoolExecutor(16) as pool:
        answers = list(pool.map(lambda stack: ask(*stack), plan))

    by_stack = {}
    for (weights, row, height, gm), answer in zip(plan, answers):
        assert list(answer["key"].values()) == [list(weights), abs(row), height, gm], answer
        assert by_stack.setdefault((weights, abs(row), gm), answer) == answer, answer
    assert len({answer["id"] for answer in answers}) == len(by_stack) == 4 * 12 * 2

    largest = ask([1000] * 100, -100, 1000, 90)
    assert len(largest["assessment"]["tiers"]) == 100
    assert largest["assessment"]["tiers"][0]["weight_above_kn"] == 981_000
    assert largest["assessment"]["limit_exceeded"]

    # These spellings take the body close to its limit of 64 KiB.
    assert ask(["1" + "0" * 640 + "e-637"] * 100, "-1E+2", "1e3", "9e1") == largest

with server():
    for answer in [*by_stack.values(), largest]:
        assert json.loads(call("/answers/" + answer["id"])) == answer, answer
    assert ask([1000] * 100, 100, 1000, 90) == largest
