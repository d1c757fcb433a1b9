#!/usr/bin/env python3
"""Two volunteers and a coordinator swap files with the built program."""
import csv
import json
import os
import shutil

from laptop import Laptop


def start(name):
    return Laptop(f"{name}.json", "--name", name, "--swap", "stick")


def exported():
    with open("export/map.geojson") as file:
        features = json.load(file)["features"]
    with open("export/revisit.csv", encoding="utf-8-sig", newline="") as file:
        return features, list(csv.DictReader(file))


ann = start("Ann")
ann.press("nB-12\rd2a1s", "Not shared")
os.mkdir("stick")  # It's plugged in while the program is running.
ann.press("s", "Shared as ann.json")
ann.quit()

bo = start("Bo")
bo.press("nb-12\rd4u3l-43.53, 172.63\r", "Saved the location")
bo.process.kill()
bo.process.wait()
bo = start("Bo")
bo.press("z", "Nothing to undo.")
bo.press("s", "Shared as bo.json")
bo.quit()

base = start("Cy")
base.press("ia", "2 files imported, 1 building to settle")
base.close_dialog()
base.press("e", "Wrote map.geojson")
[feature], [revisit] = exported()
assert feature["geometry"] == {"type": "Point", "coordinates": [172.63, -43.53]}, feature
assert feature["properties"]["damage"] == "DISPUTED: light / severe", feature
assert (revisit["latitude"], revisit["why"]) == ("-43.530000", "damage is disputed (light / severe)")

base.press("c4ia", "0 buildings to settle")
base.close_dialog()
base.press("e", "Wrote map.geojson")
[feature], revisits = exported()
assert feature["properties"]["damage"] == "severe" and revisits == [], feature
base.quit()

# A shared file loses one side of a dispute, and is still valid JSON.
bo = start("Bo")
bo.press("i\r", "1 file imported")
bo.close_dialog()
bo.press("s", "Shared as bo.json")
bo.quit()
with open("stick/bo.json") as file:
    report = json.load(file)
report["observations"] = [each for each in report["observations"] if each["fact"] != {"damage": "severe"}]
with open("stick/bo.json", "w") as file:
    json.dump(report, file)
ed = start("Ed")
ed.press("ia", "1 file refused. 1 file imported")
ed.close_dialog()
ed.press("", "Use not recorded")
ed.quit()

# Bo can still hand in his work.
bo = start("Bo")
bo.press("s", "Shared as bo-2.json in the swap folder. bo.json is damaged")
bo.quit()
with open("stick/bo.json") as damaged, open("stick/bo-2.json") as spare, open("Bo.json") as own:
    assert json.load(damaged) == report and spare.read() == own.read()

# Every link is imported or refused, wherever it leads. Only the built program has its limits.
os.makedirs("links/monday")
shutil.copy("Ann.json", "links/monday")
for number, target in enumerate(["monday/Ann.json", "../Ann.json", "missing", "monday", "4.json"]):
    os.symlink(target, f"links/{number}.json")
flo = Laptop("Flo.json", "--name", "Flo", "--swap", "links")
flo.press("ia", "4 files refused. 1 file imported")
flo.close_dialog()
flo.press("", "light · Ann")
flo.quit()

# Two windows on one file type at the same time.
windows = [start("Di"), start("Di")]
for number in range(20):
    for side, window in enumerate(windows):
        window.press(f"n{side}-{number}\rd2", "")
for window in windows:
    window.quit()
reopened = start("Di")
reopened.press("", "All 40")
reopened.quit()
with open("Di.json") as file:
    assert len(json.load(file)["observations"]) == 80

# Alt edits the text, and z leaves a dispute that only another window has shown.
gil = start("Gil")
gil.press("nB-12\rt13 Oak St\rt\x1b[H\x1bd12\r", "12 Oak St · Gil")
gil.press("d5", "Saved the damage")
other = start("Gil")
other.press("i\r", "1 file imported, 1 building to settle")
other.close_dialog()
gil.press("z", "Not undone")
for window in [gil, other]:
    window.press("e", "Wrote map.geojson")
    [feature], _ = exported()
    assert feature["properties"]["damage"] == "DISPUTED: light / collapsed", feature
    window.quit()
