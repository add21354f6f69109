#!/usr/bin/env python3
"""Starts the built server on data that the last build without vessels wrote."""
from serving import call, server, unpack_data

STACK = {
    "tier_weights_t": [24, 24, 24],
    "row_offset_m": -10,
    "stack_height_m": 7.8,
    "metacentric_height_m": 1.5,
}

# That build's reply to STACK, and its data folder afterwards, without the files that reserve room.
REPLY = (
    b'{"id":"06647b518533d86a20981e6c45c43833","model_version":1,"key":{"tier_weights_t":[24.0'
    b'00,24.000,24.000],"row_offset_m":10.000,"stack_height_m":7.800,"metacentric_height_m":1.'
    b'50000000000000000},"assessment":{"limit_exceeded":false,"tiers":[{"racking_kn":121.684,"'
    b'uplift_kn":1080.190,"weight_above_kn":706.320,"corner_pull_kn":93.468,"lifting":true,"ra'
    b'cking_limit_exceeded":false,"corner_pull_limit_exceeded":false},{"racking_kn":73.517,"up'
    b'lift_kn":497.266,"weight_above_kn":470.880,"corner_pull_kn":6.597,"lifting":true,"rackin'
    b'g_limit_exceeded":false,"corner_pull_limit_exceeded":false},{"racking_kn":24.626,"uplift'
    b'_kn":136.091,"weight_above_kn":235.440,"corner_pull_kn":0.000,"lifting":false,"racking_l'
    b'imit_exceeded":false,"corner_pull_limit_exceeded":false}]}}'
)
FILES = {
    "state.0": (
        "eNrj0qUIcAEAZQwK+w=="
    ),
    "state.1": (
        "eNrt119sFEUcB/DdHqVyaoRIgGkaeikxSIKwf2/3qmDDX4ECNhBao811b2+uvd7ebXO71/aCiC0gGohRg0BCYkCM"
        "CSE2QuRB9KGQEMODL2JijQ9QDaDE4AMkJmrA2Zbe3AGVGF5M/H767/b329n5ze7czDUc/hcUU4tpihqV1Mg8JaIq"
        "qhEOqzHTMMyYGjMiUiRUY+W8Ppr3qqqE2Zm0H8/QohcveDQZ6WXRtJuLKCw1q5RKFmhFJhyOSlFdjhmSUn45UVy5"
        "43hd/e5vz889Oy/VsjU5ddcZ69rhKcdmfn7p7MBzdkdHU0sqZcgJLWUlDNmWkilNbsncHekQRPH21SnCmMG/5l/+"
        "LrX6Tg+J4d7M8MiN1kmKtsfT7HvL/WtPBidMnNPfTZynB3uWnd42/P2v1kQXZKS9FFuWTpKDV0qH67NukjrxO1cj"
        "xcOlzHLWFVnQWjpea3ke9bwszflk4J3x8LF2a4OTzrK6aL9NaZImyZBVarHSTwedz9HGImdWvBey1uYtO5POdcYz"
        "ObLnAo+vKfQ46ZQfhPuO8fDGPpru7PLjVsLtpUGyeTdPbrDdfI7m4z0FxwlyJ7aXilodXIx1Q+pOlmJbJrq+q+B1"
        "x0untNWWX/Ku83JDZV0HI4uPF+fFfXLrOs81592+uJtKedSPZ8nSm2WtPJ+VEO8aH1OW7B+dyM2wNmcpS7J7m0/b"
        "/IxdLn9QFfODvPpGKdNcPi/IH4f4/S/k/LRDrlzlz9QrZMmVJaXjFXnXoeSz53mTPO1ximTHwVLkhTz1etycR0m3"
        "zCdWyko7hTwlH31diq1io/MLHvGf4m1tK2dTh5U7ayFvm2WzyOqk5HI17zaVpk6SdI/yiGMlqEPeruUR22IjJ+fe"
        "59XbbO6SF5/lAfZ8k+QLiRfQk3cTDs165PTHvNA8tTw21+vf4g09i70tRpfyItO5XsthMfOD8jvRTW2fjSZOSsE1"
        "vuvGHSvPxnP+Gn8klsM6SRbjSTdHidxY9qxoMW67uZSTtn1y8UNeQcJNFsneJ3gFXewCwdvnIh/OipyVpWTfu/ye"
        "sCLZM1/DB7eSZnv8IvlxH2/UHQx25AYP+LTfJ6dO8TaJok898mVT5ZTyfDdP4+we/LSzcham0g5ls97qJFfOljIt"
        "PJOntsumXjgsMzHDlNWxJXXqtBSbS11iiK21CltsJdOQ9WiQCU3L9IqhjtZqoZotj8GPODDa1lEtrGIvpwaHE2vw"
        "Sw+zBrMtQ5I0SVV0Q+Hd3k5Wjy/LrVXCK+ylaA+uX9x94GjootSbOXJ4Yg0VB38zfr91bz+b9Mg9PU22llddmmQN"
        "D13CnoA9AXsC9oT/wZ4gGaapSWUrsLxp6vgKLJyuj/WLwoMFH/6jqhrT2S4SXOex8tpEQbz0eEVNQWTGPbUE0UeD"
        "qGN5/ni7sQvrMTUaVbVoxIiwQ91UTLZtmMbYfx0TJZPl4iQls71N0o2YIita0MQ0eZN/GI2kR2Oqyu5MRGXDun8v"
        "VRVNZNNUJEOVdfbvkBq79x40tEU02dIlQ0nJlhqjUVMzUzIrzTYt1bZVTU6Ew2wzVPWYbsoRVdNZt5W345G5I+qu"
        "YLu9s1HeuFNN65vCAUFoCuoRj4hbGyoXvobGlxVtkSRJCyv+tC9sKF8EGxplaSzbULkANjQai8wgfL+1jzVapEt3"
        "2bZzQetIe/Ew28CGrIF3jtbM0U5sb97dd2zd8bqTey7Ubv5BFGvrsmLt9K/+XCsIta9tnV77TL0oknOktmNxDYvk"
        "99cQpYO9+PRAiP0+9GSV0BaRolHNSOiyqatq0oxaihQzZRq1Nd3WVFNVd+aG9o/eur705i+h4fbgq14QNu7Vfp5Z"
        "RabPJ/1zxWphRtmHmSPs40Tj2dnfsK1WED9hM01oCgUpdvignoTX/wM3mU04VZGCqa2bkSWaJOthAQAAAAAAAAAA"
        "AAAAAAAAAAAAAAAAAAAAAAAAAAAAAAAAAAAAAAAAAAAAAAAAAAAAAAAAAAAAAAAAAAAAAAAAAAAAAAAAAAAAAAAA"
        "AAAAAAAAAAAAAAAAAAAAAAAAAAAAAAAAAAAAAAAAAAAAAAAAAAAAAAAAAAAAAAAAAAAAAODh/Q3jchNr"
    ),
    "state.end": (
        "eNrjMjQztDAyNDezsFQwMTA0VTA0VjBSMDYyNucCAEURBNU="
    ),
    "state.repeats": (
        "eNpTaFxQGLx9k7ZY5d017Ct4juV3/12+TsRAsuW3SJTf4r+yeeYPUwAyexC+"
    ),
    "store/begun": (
        "eNpjZICAf/8hAAAj9Af5"
    ),
}

unpack_data(FILES)

BAY = {"bay": 2, "deck_height_m": 7.5, "racking_limit_kn": 150, "corner_pull_limit_kn": 250}
VESSEL = {"replaces": 0, "roll_degrees": 28, "roll_radius_m": 9.75, "breadth_m": 25, "bays": [BAY]}

# The old answer gains its usage, and every byte before that is as it was.
SHOWN = REPLY[:-1] + b',"usage":{"percent":81,"force":"racking","grade":"pass"}}'

# The second start reads the old answer from among rows that this build wrote.
for _ in range(2):
    with server():
        assert call("/answers", STACK) == SHOWN
        assert call("/answers/06647b518533d86a20981e6c45c43833") == SHOWN
        call("/vessels/skua", VESSEL, "PUT")
        assert b'"racking_kn":165.217' in call("/answers", {**STACK, "vessel": "skua", "bay": 2})
