#!/usr/bin/env python3
"""Starts the built server on data that the last build without vessels wrote."""
from bodies import HEAVY_STACK, bay, feeder, in_bay
from serving import call, server, unpack_old_build

REPLY = unpack_old_build("before_vessels")  # to HEAVY_STACK

# The old answer gains its usage, and every byte before that is as it was.
SHOWN = REPLY[:-1] + b',"usage":{"percent":81,"force":"racking","grade":"pass"}}'

# The second start reads the old answer from among rows that this build wrote.
for _ in range(2):
    with server():
        assert call("/answers", HEAVY_STACK) == SHOWN
        assert call("/answers/06647b518533d86a20981e6c45c43833") == SHOWN
        call("/vessels/skua", feeder([bay(2)]), "PUT")
        assert b'"racking_kn":165.217' in call("/answers", in_bay(HEAVY_STACK, "skua", 2))
