#!/usr/bin/env python3
"""The example in README.md, key for key."""
import json
import os

from laptop import Laptop

os.mkdir("stick")

ann = Laptop("ann.json", "--name", "Ann", "--swap", "stick")
ann.press("nB-12\rd2", "light · Ann")
ann.press("s", "Shared as ann.json")
ann.quit()

bo = Laptop("bo.json", "--name", "Bo", "--swap", "stick")
bo.press("nb-12\rd4", "severe · Bo")
bo.press("s", "Shared as bo.json")
bo.quit()

cy = Laptop("cy.json", "--name", "Cy", "--swap", "stick")
cy.press("ia", "2 files imported")
cy.close_dialog()
cy.press("", "DISPUTED: light / severe")
cy.press("c", "Settle the damage of B-12")
cy.press("4e", "Wrote map.geojson and revisit.csv")
cy.quit()

with open("export/map.geojson") as file:
    [feature] = json.load(file)["features"]
assert feature["properties"]["damage"] == "severe", feature
with open("export/revisit.csv", encoding="utf-8-sig") as file:
    [_, row] = file.readlines()
assert "access is missing; use is missing; location is missing" in row, row
