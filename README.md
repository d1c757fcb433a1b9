# Damage form

A full-screen terminal form for recording earthquake damage on laptops with no network. Volunteers swap files at base. Each entry remembers which earlier entries it had seen, so updates and blanks merge quietly, and only real disagreements are left for a coordinator.

## Running it
Build it with `stet build`, which writes tmp/main. Then:

    mkdir -p stick
    tmp/main ann.json --name Ann --swap stick

ann.json is this laptop's file, and each entry is saved there as it's made. `--swap` is the folder for swapping reports, usually a USB stick. Exports go in export/, or the folder that `--out` names.

| Key | What it does |
|-|-|
| ↑ ↓ | Choose a building. Tab moves to its form, to scroll a long one |
| ← → | List all buildings, those to settle or those to revisit |
| `n` | Add a building, by the ID that the team agreed on |
| `d` | Damage: undamaged, light, moderate, severe or collapsed |
| `a` | Access: open, restricted or blocked |
| `u` | Use: home, business, school, medical, civic, mixed, vacant or other |
| `l` `t` `o` | Type the location or the address, or add a note |
| `c` | Settle the next dispute |
| `i` `s` | Import reports from the swap folder, or share yours there |
| `e` | Export map.geojson and revisit.csv |
| `/` `h` `x` `q` | Find a building, show its edits, remove it, quit |

To see a dispute, run the command above and type `n`, `B-12`, Enter, `d`, `2`, `s`, `q`. Then be a second volunteer:

    tmp/main bo.json --name Bo --swap stick

Type `n`, `b-12`, Enter, `d`, `4`, and import with `i`, `a`, Esc. The form shows both ratings, and `c` asks which is right.

## Files
- **map.geojson** has a feature for each building. A disputed field reads `DISPUTED: light / severe`, and `worst_damage` is always a single rating, to color a map by.
- **revisit.csv** lists the buildings that have a dispute, or lack their damage, access, use or location, and says why.
- **A report** is JSON: `{"damage_form":2,"checksum":"…","observations":[…]}`. An observation's `id` is the first 32 hex digits of the SHA-256 of the compact JSON `[building, fact, saw, author, clock, salt]`, where `saw` has the ids that it replaces, which are of the same field and building. `building` is an ID as the form shows it: not empty, in capitals, with single spaces between words and with composed accents (NFC). The `checksum` is the same hash of all the ids, in the file's order with nothing between them. Those show accidental damage, but not forgery.
- **A report of version 1** has no checksum. It's still read, and becomes version 2 when it's next written. Until then, an observation that's deleted from it is only noticed if another one had seen it. Builds that wrote version 1 refuse version 2, so update all the laptops together.

## What's proved
- Merging loses no observation and makes none up. Laptops that hold the same observations have identical surveys, so the order of imports, or importing twice, makes no difference to the records.
- An observation stays in its building's record exactly until an entry in the same field names it as seen. The clock has no part in that rule.
- Two differing damage ratings of a building, which no entry has seen, are both in its record's answers, and the damage is marked as disputed.
- A field is disputed exactly when two of its standing facts conflict. Damage, access and use conflict exactly when they differ. Equal facts, notes and cleared fields never do.
- An entry replaces all that stood in its field of that building, and nothing else. A note replaces nothing.
- The revisit list has exactly the buildings with a dispute or a missing damage, access, use or location.

## What's only tested
The screens and keys, the text of the exports, reading and writing reports, and saving through power cuts and from several windows at once. So are which field a fact belongs to, when two addresses or locations agree, and how typed IDs are matched. Three laptops with random clocks are compared with a model that has none. That a new entry gets a new id rests on the hash, and each report's ids are checked whenever it's read.

With 10,000 buildings, importing 20 reports or saving an entry takes about a quarter of a second.
