#!/usr/bin/env python3
"""Starts the built server on data in which an earlier build answered a stack that can't exist."""
from bodies import query
from serving import call, refusal, server, unpack_old_build

STACK = query([10] * 6, -10, 2.6, 1.5)
REPLY = unpack_old_build("before_least_height")  # to STACK

# The second start reads the old answer from among rows that this build wrote.
for _ in range(2):
    with server():
        assert refusal("/answers", STACK) == (400, "stack_height_m")
        assert b'"percent":121' in call("/answers", {**STACK, "stack_height_m": 15.6})
        assert call("/answers/06647d9e3c27c071409fa153f4a1683f") == REPLY
