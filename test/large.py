#!/usr/bin/env python3
"""A city's survey: 20 laptops, 10,000 buildings and 64,000 observations."""
import json
import os

from laptop import Laptop
from reports import observation, write_report

LAPTOPS, BUILDINGS = 20, 10_000

reports = [[] for _ in range(LAPTOPS)]
for number in range(BUILDINGS):
    building, own, other = f"P-{number:05}", number % LAPTOPS, (number + 1) % LAPTOPS
    facts = [{"damage": "light"}, "listed", {"access": "open"}, {"use": "home"},
             {"address": f"{number} Oak St"}, {"location": {"latitude": 1.123456, "longitude": 2.123456}}]
    made = [observation(f"V{own}", building, fact) for fact in facts]
    reports[own] += made
    if number % 10 == 0:
        reports[other].append(observation(f"V{other}", building, {"damage": "severe"}))
    if number % 10 == 1:
        update = observation(f"V{other}", building, {"damage": "severe"}, [made[0]["id"]])
        reports[other] += [made[0], update]
    if number % 10 == 2:
        third = (number + 2) % LAPTOPS
        clearing = observation(f"V{other}", building, {"cleared": "damage"}, [made[0]["id"]])
        reports[other] += [made[0], clearing]
        reports[third].append(observation(f"V{third}", building, {"damage": "severe"}))

os.mkdir("stick")
for number, observations in enumerate(reports):
    write_report(f"stick/v{number}.json", 2, observations)

base = Laptop("base.json", "--name", "Cy", "--swap", "stick")
base.timed("import", "ia", "20 files imported, 2,000 buildings to settle")
base.close_dialog()
base.timed("open a dispute", "c", "Settle the damage of P-00000")
base.timed("settle it", "2", "To settle 1999")
base.timed("undo that", "z", "Put the damage of P-00000 back to light / severe.")
base.timed("settle it again", "c4", "To settle 1999")
base.timed("open a dispute with a cleared rating", "c", "cleared by V3")
base.close_dialog()
base.timed("find", "/9999 oak\r", "P-09999")
base.timed("share", "s", "Shared as cy.json")
base.timed("export", "e", "Wrote map.geojson")
base.quit()

with open("export/map.geojson") as file:
    assert len(json.load(file)["features"]) == BUILDINGS
with open("export/revisit.csv") as file:
    assert len(file.readlines()) == 1 + 1999
