# Damage form

This is a full-screen terminal form for recording earthquake damage on laptops with no network. Volunteers record buildings apart, and swap files at base. Each entry remembers which earlier ones it had seen, so updates and blanks merge quietly, and a coordinator is only asked about real disagreements. The result is a map and a list of buildings to revisit.

A volunteer needs only the first three sections. The rest give [what's proved](#whats-proved-and-whats-only-tested), [the limits](#limits) and [the report format](#the-report-format).

## Try it
In this example, Ann and Bo rate the same building differently, and Cy settles it. First build the program, and make a folder that stands in for the USB stick:

    stet build
    mkdir -p tmp/demo/stick
    cd tmp/demo

**Record and share.** Start the form as Ann. Each entry is saved in ann.json as she makes it, with her name.

    ../main ann.json --name Ann --swap stick

Type `n` `B-12` `Enter` to add the building, and `d` `2` to rate its damage light. Press `s` to share, which writes stick/ann.json, and `q` to quit. Then start it as Bo:

    ../main bo.json --name Bo --swap stick

Type `n` `b-12` `Enter`, and `d` `4` to rate it severe. Press `s` and `q`.

**Import, settle and export.** Start it as Cy, the coordinator:

    ../main cy.json --name Cy --swap stick

Press `i` `a` to import all the reports, and `Esc` to close the dialog. The form shows `DISPUTED: light / severe`. Press `c` to see who observed what, and `4` to settle on severe. Press `e` to export, and `q` to quit. That writes two files in export/, or in the folder that `--out` names:

- **map.geojson** has a feature for each building. A disputed field would read `DISPUTED: light / severe`, but `worst_damage` is always a single rating, to color a map by.
- **revisit.csv** has the buildings in the "To revisit" tab, and says why. Those have a dispute, or lack their damage, access, use or location.

## The keys
| Key | What it does |
|-|-|
| ↑ ↓ | Choose a building. Tab moves to its form, to scroll a long one |
| ← → | Show all buildings, those to settle, those to revisit or likely duplicates |
| `n` | Add a building, by the ID that the team agreed on, such as a parcel number |
| `d` | Damage: undamaged, light, moderate, severe or collapsed |
| `a` | Access: open, restricted or blocked |
| `u` | Use: home, business, school, medical, civic, mixed, vacant or other |
| `l` `t` `o` | Type the location or the address, or add a note |
| `z` | Undo your last entry |
| `c` | Settle the next dispute |
| `j` | Compare the building with another, to join them |
| `i` `s` `e` | Import, share, export |
| `/` `h` `x` `q` | Find a building, show its history, remove it, quit |

Esc closes a dialog, and Page Down scrolls a tall one.

## Putting things right
**You pressed the wrong key.** `z` takes back your last entry in this window, if it set or cleared a damage, access, use, location or address, and selects that building. There's one step, and no redo. On every laptop that gets the undo, the records are as if the slip had never been made, so what comes back has its own author and ID, a rating that was set aside is set aside again, and a dispute that you had settled is back. The history keeps the slip, struck out, and says who undid it. If another entry has come in since yours, it stays, and `z` says what the field has now. If your rating has become a side of a dispute, even in another window, `z` only shows you that, and `d` settles it.

**A rating shouldn't be there.** Press `d` `0` to clear it, or `x` to remove the building. If the rating is your own, it's gone for good, as it is once a later rating has seen it. If it's someone else's, it's only *set aside*, and is a side of a dispute again whenever a differing rating stands. While no rating stands, the damage is blank, and a removed building stays removed.

**One building has two IDs.** They stay apart until someone joins them. The Duplicates tab has the buildings with a likely twin. That's one whose ID has the same letters and numbers, whatever its spaces, punctuation and leading zeros, or whose address agrees, unless their locations don't. `j` compares the two, and there ← → choose another twin, and `t` takes any listed ID.

- `1` or `2` joins them under the ID that you keep, and `3` marks them different. A joined building has the entries of all its IDs, and those that conflict are an ordinary dispute.
- `0` undoes a wrong join, by separating all the IDs and marking them different. What was entered on the joined building stays with the ID that it went by, and what that had replaced stands again. If they're joined again, the entry replaces it again, unless it was itself replaced meanwhile.
- If joins connect two IDs that someone else marked different, all the connected IDs stay apart, with their identity disputed. `c` or `j` shows who decided what, and joins or separates them all.

**A file is damaged.** It's refused, and left as it is. If it's Ann's copy on the stick, she shares to the first of ann-2.json, ann-3.json and so on that's missing or sound. If it's the laptop's own file, the form won't start, and salvages nothing. Start a new file, import the last shared copy, and enter the rest again.

## What's proved, and what's only tested
`stet prove --thorough` runs the proofs, and `stet test --thorough --scripts` the tests.

An *observation* is one entry, and a *survey* is all those that a laptop holds. An observation *stands* until an entry that had seen it replaces it, though clearings and decisions never count as standing. One entry *follows* another if it had seen it, directly or through others. A building's *record* is what its form shows, and a field's *answers* are what the exports give for it.

These limits apply to all of the proofs:
- They don't rule out a panic.
- They start from observations that have already been entered or read, and take two IDs to be one building only if they're equal or have been joined.
- They're about the survey that one window has. Another window may have saved more.
- They don't count an entry that has been undone, or its undo.
- They say what a merge, an entry or an undo does. It's only tested that each key asks for the right one, on the right building, and saves it. The screens and the text of the exports are only tested too.

### The order of imports makes no difference
It's proved that merging loses no observation and makes none up, and that laptops with the same observations have identical surveys. A building has one record if anything stands for it, and otherwise none. That has exactly what stands under all its IDs, and any set-aside rating that differs from one that stands.

Finding, reading and upgrading reports is only tested, as is how typed IDs and locations are read.

### Differing ratings both stay visible
It's proved that a rating that no entry has seen is among its building's answers, whatever is joined, separated or undone, and that two such ratings that differ make a dispute. If only other people's clearings follow two differing ratings, the damage is disputed or blank, and both are given while either stands. The worst damage is the worst rating in the record. Asking to remove a building with a dispute opens nothing.

Matching authors' names, which decides whether a rating is set aside or gone, is only tested. So is saying who cleared one, that a removal goes by the disputes in the file, and that every rating is in view on screens from 50 by 12 to 250 by 70.

### A wrong clock decides nothing
It's proved that the same entries by the same authors, each having seen or undone the same others, give the same buildings, IDs, disputes, worst damage and answers, whatever the clocks said.

It's only tested that the same keys make the same entries under other clocks, and that the buildings come in the same order.

### Only real conflicts are asked about
It's proved that a field other than the identity is disputed exactly when two facts in its record conflict. Damage, access and use conflict when they differ, locations when they're more than 0.0002° apart in latitude or longitude, and addresses when they differ once case, spacing and invisible characters are evened out. Equal facts, notes and cleared fields never do. Asking for the next dispute opens one whenever there is one, and opening a disputed field gives the dialog for settling it. The revisit list has exactly the buildings with a dispute or a missing damage, access, use or location.

Evening out addresses, which dispute comes next and the order of the revisit list are only tested.

### An entry replaces only its own field
It's proved that an entry other than a note replaces all that stood in its field of that building, under all its IDs, and nothing else. It's then the field's only answer, or leaves it blank if it's a clearing. A note stands beside the others, and replaces nothing. Removing a building leaves it no record, and changes nothing that stands for any other.

These proofs leave out decisions about identity. They, and those about undoing, trust the hash to give each entry an id of its own, so that none follows itself.

### A wrong join can be undone
It's proved that two IDs that are marked different are never one building until a join replaces that mark, and that the IDs of a join that stands are one building or in dispute. Until a decision replaces it, a separation brings back an entry that was made on one ID alone, if it was replaced only while those IDs were joined. While its IDs are apart, an entry on a joined building replaces only other such entries. If it's replaced meanwhile, it never again hides what was entered on one ID alone.

It's only tested that no other IDs are joined or disputed, which ID is kept, and which decisions a new one replaces. Finding twins is compared with trying every pair, and three laptops that rate, join, separate and undo are compared with a model.

### `z` takes back the slip and nothing else
It's proved that the slip is never shown again, and that neither it nor its undo replaces anything. If no other entry had seen it, the records are exactly those of the survey without the two. An undo joins and separates nothing, and changes nothing that stands in another field, or in a building with none of the slip's IDs. In its own field, it leaves all but the slip and what came before it, unless it lets an entry on a joined building apply again. Asking to undo takes nothing out of the history, always shows a message, and uses up the step exactly when its save succeeds and isn't refused.

It's only tested that the slip is your last entry, that an entry on top of it replaces just what came before, and that the same keys then make the same later entries. So is what the message says, and when `z` refuses, by the disputes in the file.

### What's shown has been saved
It's proved that the records on show are those of the survey on show, which was read at the start or returned by a save that succeeded. A save returns every observation that it was given, apart from an undo or a removal that it refuses. Only saving a report and exporting write any file.

It's only tested that the file then holds those observations along with what it held before, through power cuts, disk failures and several windows at once, and that the survey on show is the latest that this window saved.

### A damaged file is refused, and left alone
Whenever a report is read, its hashes, IDs, decisions and undos are checked against the format below, and all that an observation had seen has to be there. Those checks are only tested. So is that sharing leaves a damaged copy alone, and writes every entry to the file that it names.

### What's typed goes to the building that was chosen
It's proved that whenever the list is rebuilt, the building that it's asked to keep is still selected, even if that has no record. Besides that one, "To settle" has a row for exactly the disputed buildings that match the search, and "To revisit" for those on the revisit list.

It's only tested that each key asks to keep the right building, and that a key with Alt gives no command. Matching a search, the tabs' counts and the order of IDs are only tested too.

## Limits
- There are no accounts. Anyone may settle a dispute, under any name, and two volunteers with one name count as one.
- "Use" is what a building is for. The form doesn't say whether one is safe, and its scales are fixed.
- Nothing points out two IDs for one building unless their IDs or addresses match. 1234-567 has two numbers, so it isn't a likely twin of 1234567. İ and I can't tell two buildings apart.
- To take just one ID out of a joined building, separate them all and join the others again. That can make a dispute of an update, since an entry on three IDs no longer replaces one that was made on two.
- A removal that applies again after a second join can blank a listed building's form. Separating the IDs brings it all back.
- Ctrl-X in a note clears everyone's notes, with no undo. They're then only in the history.
- A key with Alt edits the text or does nothing. Esc and a second key within 50 ms, or while the form is busy, are taken as Alt, so the dialog stays open.
- Locations agree within 0.0002°, which is 22 m from north to south, but only 10 m from east to west at 64° north.
- In revisit.csv, an ID that a spreadsheet could take for a formula or a number, such as E-5, gets a ' in front. Under `also_known_as`, one such as 007 doesn't. Nor does MAR12, which may be read as a date.
- If a failing disk can't even be read back, "Not saved" may be wrong. Trying again is safe.
- With 10,000 buildings, an entry, an undo or an import of 20 reports takes about a third of a second. If each of the 20 holds all the buildings, the import takes three seconds.

## The report format
A report is JSON, as in `{"damage_form":3,"checksum":"…","observations":[…]}`. Older builds refuse later versions, so update all the laptops together.

- An observation's `id` is the first 32 hex digits of the SHA-256 of the compact JSON `[building, fact, saw, author, clock, salt]`. The `checksum` is the same hash of all the ids, in the file's order with nothing between them. Those show accidental damage, but not forgery.
- `saw` has the ids that the observation replaces, which are of the same field and building.
- `building` is an ID as the form shows it: not empty, in capitals, with single spaces between words, with composed accents (NFC), with I for İ and with no invisible characters.
- **Version 4** adds decisions, each about two or more different IDs. Their facts are `{"joined":{"kept":"B-12","others":["B12"]}}`, `{"different":{"these":["B-12"],"those":["B12"]}}` and `{"separated":["B-12","B12"]}`. A decision's `building` is the kept ID, one of `these` or one of those separated, and its `saw` has the decisions that it replaces. An entry on a joined building has `other_ids`, which is also hashed, after the salt, and its `saw` may be of any of its IDs.
- **Version 5** adds undos, such as `{"undone":"damage"}`, on the slip's IDs and in a field that `z` undoes. An undo's `saw` has the slip first. Unless the building was a joined one, the rest are the older entries on that ID alone, which any entry that had seen the slip replaces. Older builds wrote an undo as an ordinary entry of the old answer, by whoever pressed `z`, and it's still read as one.
- **Versions 1 and 2** are still read, and become version 3 when they're next written. Their IDs could hold İ and invisible characters, which are evened out. Version 1 has no checksum, so a lost observation is only noticed if another had seen it.

In both exports, `also_known_as` has a joined building's other IDs, and it's the last column of revisit.csv. On the map, `disputed` names the fields in dispute, and may have `identity`.
