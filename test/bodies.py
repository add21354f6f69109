"""Builds the bodies that the scripts beside this send."""


def query(weights, row, height, gm):
    return {
        "tier_weights_t": weights,
        "row_offset_m": row,
        "stack_height_m": height,
        "metacentric_height_m": gm,
    }


# It passes on the assumed vessel, and racks on the feeder.
HEAVY_STACK = query([24, 24, 24], -10, 7.8, 1.5)


def in_bay(stack, vessel, number):
    return {**stack, "vessel": vessel, "bay": number}


def bay(number, deck=7.5, racking=150, pull=250):
    return {
        "bay": number,
        "deck_height_m": deck,
        "racking_limit_kn": racking,
        "corner_pull_limit_kn": pull,
    }


def feeder(bays, replaces=0, roll=28, radius=9.75, breadth=25):
    return {
        "replaces": replaces,
        "roll_degrees": roll,
        "roll_radius_m": radius,
        "breadth_m": breadth,
        "bays": bays,
    }
