#!/usr/bin/env python3
"""Starts the built server on data that the last build without vessels wrote."""
from serving import call, server, unpack_old_build

STACK = {
    "tier_weights_t": [24, 24, 24],
    "row_offset_m": -10,
    "stack_height_m": 7.8,
    "metacentric_height_m": 1.5,
}

REPLY = unpack_old_build("before_vessels")  # to STACK

BAY = {"bay": 2, "deck_height_m": 7.5, "racking_limit_kn": 150, "corner_pull_limit_kn": 250}
VESSEL = {"replaces": 0, "roll_degrees": 28, "roll_radius_m": 9.75, "breadth_m": 25, "bays": [BAY]}

# The old answer gains its usage, and every byte before that is as it was.
SHOWN = REPLY[:-1] + b',"usage":{"percent":81,"force":"racking","grade":"pass"}}'

# The second start reads the old answer from among rows that this build wrote.
for _ in range(2):
    with server():
        assert call("/answers", STACK) == SHOWN
        assert call("/answers/06647b518533d86a20981e6c45c43833") == SHOWN
        call("/vessels/skua", VESSEL, "PUT")
        assert b'"racking_kn":165.217' in call("/answers", {**STACK, "vessel": "skua", "bay": 2})
