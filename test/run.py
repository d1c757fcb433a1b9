#!/usr/bin/env python3
"""Types into the built program, and checks what it draws and writes."""
from laptop import Laptop

ann = Laptop("ann.json", "--name", "Ann", "--swap", "stick")
ann.press("", "No buildings")
ann.quit()
