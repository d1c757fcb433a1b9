#!/usr/bin/env python3
"""A city's survey: 20 laptops, 10,000 buildings and 64,000 observations.

The reports are written here, from the format that README.md gives.
"""
import hashlib
import json
import os
import time

from laptop import Laptop

LAPTOPS, BUILDINGS = 20, 10_000


def short_hash(text):
    return hashlib.sha256(text.encode()).hexdigest()[:32]


def observation(author, building, fact, saw=()):
    stamp = {"author": author, "clock": "2027-01-07 09:00 UTC", "salt": 1}
    content = json.dumps([building, fact, saw, *stamp.values()], separators=(",", ":"))
    return {"id": short_hash(content), "building": building, "fact": fact, "saw": saw, "stamp": stamp}


reports = [[] for _ in range(LAPTOPS)]
for number in range(BUILDINGS):
    building, own, other = f"P-{number:05}", number % LAPTOPS, (number + 1) % LAPTOPS
    facts = [{"damage": "light"}, "listed", {"access": "open"}, {"use": "home"},
             {"address": f"{number} Oak St"}, {"location": {"latitude": 1.123456, "longitude": 2.123456}}]
    made = [observation(f"V{own}", building, fact) for fact in facts]
    reports[own] += made
    if number % 10 == 0:
        reports[other].append(observation(f"V{other}", building, {"damage": "severe"}))
    if number % 10 == 1:
        update = observation(f"V{other}", building, {"damage": "severe"}, [made[0]["id"]])
        reports[other] += [made[0], update]
    if number % 10 == 2:
        third = (number + 2) % LAPTOPS
        clearing = observation(f"V{other}", building, {"cleared": "damage"}, [made[0]["id"]])
        reports[other] += [made[0], clearing]
        reports[third].append(observation(f"V{third}", building, {"damage": "severe"}))

os.mkdir("stick")
for number, observations in enumerate(reports):
    checksum = short_hash("".join(each["id"] for each in observations))
    with open(f"stick/v{number}.json", "w") as file:
        json.dump({"damage_form": 2, "checksum": checksum, "observations": observations}, file)


def timed(title, keys, expected):
    start = time.monotonic()
    base.press(keys, expected)
    print(f"{title}: {time.monotonic() - start:.2f} s")


base = Laptop("base.json", "--name", "Cy", "--swap", "stick")
timed("import", "ia", "20 files imported, 2,000 buildings to settle")
timed("open a dispute", "\x1bc", "Settle the damage of P-00000")
timed("settle it", "4", "To settle 1999")
timed("open a dispute with a cleared rating", "c", "cleared by V3")
timed("find", "\x1b/9999 oak\r", "P-09999")
timed("share", "s", "Shared as cy.json")
timed("export", "e", "Wrote map.geojson")
base.quit()

with open("export/map.geojson") as file:
    assert len(json.load(file)["features"]) == BUILDINGS
with open("export/revisit.csv") as file:
    assert len(file.readlines()) == 1 + 1999
