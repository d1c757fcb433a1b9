#!/usr/bin/env python3
"""10,000 buildings, of which 1,000 share an address and have no location, and 1,000 pairs are joined.
Another 1,000 have a slip that was undone."""
import json
import os

from laptop import Laptop
from reports import observation, write_report

observations = []


def survey(building, *facts):
    made = [observation("Ann", building, fact)
            for fact in [{"damage": "light"}, "listed", {"access": "open"}, {"use": "home"}, *facts]]
    observations.extend(made)
    return made[0]["id"]


def location(number):
    return {"location": {"latitude": 1.123456, "longitude": float(f"{number / 1000:.3f}001")}}


for number in range(1, 1001):
    survey(f"A-{number}", {"address": "unknown"})

    kept, other = f"B-{number}", f"B{number}"
    saw = [survey(each, {"address": f"{number} Oak St"}, location(number)) for each in (kept, other)]
    observations.append(observation("Bo", kept, {"joined": {"kept": kept, "others": [other]}}))
    observations.append(observation("Bo", kept, {"damage": "moderate"}, saw, [other]))

# These have one address too, but they're too far apart to be twins.
for number in range(1, 7001):
    building = f"C-{number}"
    light = survey(building, {"address": "Main St"}, location(number))
    if number <= 1000:
        slip = observation("Bo", building, {"damage": "collapsed"}, [light])
        observations += [slip, observation("Bo", building, {"undone": "damage"}, [slip["id"], light])]
    if number <= 500:
        observations.append(observation("Di", building, {"damage": "undamaged"}, [slip["id"]]))

observations += [observation(f"V{number}", "A-2", {"damage": "light"}) for number in range(24)]
observations.append(observation("Di", "A-2", {"damage": "severe"}))
os.mkdir("stick")
write_report("stick/ann.json", 5, observations)

base = Laptop("base.json", "--name", "Cy", "--swap", "stick")
base.timed("import", "ia", "1 file imported, 1 building to settle")
base.close_dialog()
base.press("", "All 9000 To settle 1 To revisit 1000 Duplicates 1000")
base.timed("save an entry", "d4", "Saved the damage of A-1")
base.timed("open j", "j", "likely twin 1 of 999")
for text in ["1 Join them, keeping A-1", "3 Mark them different", "type an ID escape close"]:
    base.press("", text)
base.timed("mark two different", "3", "Marked A-1 and A-2 different")
base.timed("join two", "j1", "Joined A-3 to A-1")
base.timed("open a dispute", "c", "DISPUTED: light / severe")
for text in ["1 undamaged", "5 collapsed", "0 clear the field escape close"]:
    base.press("", text)
base.close_dialog()
base.timed("find a joined building", "/b1000\r", "also known as B1000")
base.press("u3", "Press z to undo.")
base.timed("undo an entry on it", "z", "Put the use of B-1000 back to home.")
base.timed("separate it", "j0", "To settle 3")
base.timed("show its history", "h", "separated B-1000, B1000")
base.close_dialog()
base.timed("export", "e", "Wrote map.geojson")
base.press("d5", "Press z to undo.")
write_report("stick/ann.json", 3, [observation("Ed", "B-1000", {"damage": "severe"})])
base.press("ia", "1 file imported")
base.close_dialog()
base.timed("refuse an undo", "z", "Not undone, since the damage of B-1000 is now disputed.")
base.quit()

with open("export/map.geojson") as file:
    features = json.load(file)["features"]
assert len(features) == 9000
assert sum(len(each["properties"]["also_known_as"]) for each in features) == 1000
damage = [each["properties"]["damage"] for each in features if each["properties"]["building"][0] == "C"]
assert damage == ["undamaged"] * 500 + ["light"] * 6500
