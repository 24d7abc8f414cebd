"""A small factory's week from Monday 2024-01-08, which weeks.py and assumed.py both start from."""
from harness import hear, minutes_from, unix_time

AREAS = ["press", "packing"]

ROTAS = [
    "setter 2024-01-08 06:00 press 10:00 packing 14:00 / 4x 06:00 packing 14:00 / 2x off",
    "loader 2024-01-08 6x 06:00 press 08:00 / off",
    "night 2024-01-03 4x 22:00 packing 06:00 / 4x off",
    "driver 2024-01-08 4x 06:00 packing 14:00 / 06:00 packing 13:00 yard 14:00 / 2x off",
]


def set_up(ann):
    ann.expect("LIMIT 85 3")

    # An eighth day is heard, since the last night shift ends on it.
    minutes = minutes_from(unix_time("2024-01-08"), hours=8 * 24)
    hear("press", minutes, 91)
    hear("packing", minutes, 79)
    for rota in ROTAS:
        ann.expect(f"ROTA {rota}")


def overload_the_last_night():
    hear("packing", [unix_time("2024-01-15", "05:00")], 79, seconds=1, status="overload")


def add_a_spare_job(ann):
    ann.expect("ROTA spare 2024-01-08 1x 06:00 press 14:00 / 55x off")
