# Damage form

A full-screen terminal form for recording earthquake damage on laptops with no network. Volunteers swap files at base. Each entry remembers which earlier entries it had seen, so updates and blanks merge quietly, and only real disagreements are left for a coordinator.

## Running it
Build it with `stet build`, which writes tmp/main. Then:

    mkdir -p stick
    tmp/main ann.json --name Ann --swap stick

ann.json is this laptop's file, and each entry is saved there as it's made. `--swap` is the folder for swapping reports, usually a USB stick. Exports go in export/, or the folder that `--out` names.

| Key | What it does |
|-|-|
| ↑ ↓ | Choose a building. Tab moves to its form, to scroll a long one |
| ← → | List all buildings, those to settle, those to revisit or likely duplicates |
| `n` | Add a building, by the ID that the team agreed on |
| `d` | Damage: undamaged, light, moderate, severe or collapsed |
| `a` | Access: open, restricted or blocked |
| `u` | Use: home, business, school, medical, civic, mixed, vacant or other |
| `l` `t` `o` | Type the location or the address, or add a note |
| `z` | Undo your last entry, if it set or cleared a damage, access, use, location or address |
| `c` | Settle the next dispute |
| `j` | Compare the building with another, to join them or mark them different, or separate its IDs |
| `i` `s` | Import reports from the swap folder, or share yours there |
| `e` | Export map.geojson and revisit.csv |
| `/` `h` `x` `q` | Find a building, show its edits, remove it, quit |

Esc closes a dialog, and Page Down scrolls a tall one. A key with Alt edits the text or does nothing. A terminal sends Alt as Esc, so Esc and a second key within 50 ms, or while the form is busy, are taken as Alt, and the dialog stays open.

If an import or an entry leaves the selected building with nothing to list it, it keeps its row until you move away, with a blank form that says it's no longer listed. Counts and exports leave it out. Your own `x` takes the row away at once.

To see a dispute, run the command above and type `n`, `B-12`, Enter, `d`, `2`, `s`, `q`. Then be a second volunteer:

    tmp/main bo.json --name Bo --swap stick

Type `n`, `b-12`, Enter, `d`, `4`, and import with `i`, `a`, Esc. The form shows both ratings, and `c` asks which is right.

## Undoing a slip
`z` takes back your last entry in this window, and selects that building. On every laptop that gets the undo, the records are as if the slip had never been made. The history keeps the slip, struck out, and says who undid it. There's one step, and no redo.

- What comes back has its own author and ID, and a rating that was set aside is set aside again. Undoing a settlement brings back every side of the dispute.
- An entry in that field that has come in since yours, by an import or from another window, stays. `z` then says what the field has now.
- If your rating has since become a side of a dispute, even in another window, `z` won't take that side away. It shows the building, and `d` settles it.

## Clearing a rating
Clearing the damage and removing the building follow one rule, in old reports too. An entry *follows* a rating if it had seen it, directly or through other entries.

- A rating is gone for good once another rating follows it, or a clearing in its own author's name does. Names match whatever their case or spacing, so two volunteers with one name count as one here.
- A rating that only other people's clearings follow is set aside. Whenever a differing rating stands, the two are an ordinary dispute, and the form and the settle dialog say who cleared it.
- If no rating stands, the damage is blank, and a removed building stays removed.

## Two IDs for one building
Duplicates lists the buildings with a likely twin: one whose ID has the same letters and numbers, whatever its spaces, punctuation and leading zeros, or whose address agrees, unless their locations don't. 1234-567 has two numbers, so it isn't a likely twin of 1234567. `j` compares the selected building with a twin. There, ← → choose another twin, and `t` takes any listed ID.

| Key | What it decides |
|-|-|
| `1` `2` | Join them, keeping this building's ID or the other's |
| `3` | Mark them different |
| `0` | Separate all the IDs of a joined building, which marks them different |

- A joined building has the observations of all its IDs, and facts that conflict are an ordinary dispute.
- A wrong join is undone by separating. What was entered on the joined building stays with the ID that it went by, and what that had replaced stands again. If they're joined again, the entry replaces it again, unless the entry was itself replaced while they were apart.
- If joins connect two IDs that someone else marked different, all the connected IDs stay apart, with their identity disputed. `c` or `j` shows who decided what, and joins or separates them all.

## Files
- **map.geojson** has a feature for each building. A disputed field reads `DISPUTED: light / severe`, and `worst_damage` is always a single rating, to color a map by. `also_known_as` lists a joined building's other IDs, and `disputed` may have `identity`.
- **revisit.csv** lists the buildings that have a dispute, or lack their damage, access, use or location, and says why. Its last column is `also_known_as`.
- **ann.json in the swap folder** is Ann's shared copy. If it's damaged, it's left as it is, and she shares to the first of ann-2.json, ann-3.json and so on that's missing or sound.
- **A report** is JSON: `{"damage_form":3,"checksum":"…","observations":[…]}`. An observation's `id` is the first 32 hex digits of the SHA-256 of the compact JSON `[building, fact, saw, author, clock, salt]`, where `saw` has the ids that it replaces, which are of the same field and building. `building` is an ID as the form shows it: not empty, in capitals, with single spaces between words, with composed accents (NFC), with I for İ and with no invisible characters. The `checksum` is the same hash of all the ids, in the file's order with nothing between them. Those show accidental damage, but not forgery.
- **A report with decisions** is of version 4, which older builds refuse. A decision is an observation whose fact is `{"joined":{"kept":"B-12","others":["B12"]}}`, `{"different":{"these":["B-12"],"those":["B12"]}}` or `{"separated":["B-12","B12"]}`. Its `building` is the kept ID, one of `these` or one of those separated, and its `saw` has the decisions that it replaces. An entry on a joined building has `other_ids`, which is also hashed, after the salt, and its `saw` may be of any of its IDs.
- **A report with an undo** is of version 5, which older builds refuse. An undo is an observation such as `{"undone":"damage"}`, on the slip's IDs. Its `saw` has the slip first. Unless the building was a joined one, the rest are the older entries on that ID alone, which any entry that had seen the slip replaces. Older builds wrote an undo as an ordinary entry, and it's still read as one.
- **Reports of versions 1 and 2** are still read, and become version 3 when they're next written. Their IDs could hold İ and invisible characters, which are evened out as they're read. Version 1 has no checksum, so an observation that's deleted from it is only noticed if another one had seen it. Older builds refuse later versions, so update all the laptops together.

## Limits
- Two IDs for one building stay apart until someone joins them, and nothing points them out unless their IDs or addresses match. İ and I are one letter, so they can't tell two buildings apart.
- Separating takes all of a building's IDs apart. To take out just one, join the others again. That can make a dispute of an update, since an entry on all three IDs no longer replaces one that was made on two.
- A removal that applies again after a second join can blank a listed building's form. Separating the IDs brings it all back.
- Ctrl-X in a note clears everyone's notes, with no undo. They're then only in the history.
- "Use" is what a building is for. The form doesn't say whether one is safe, and its scales are fixed.
- There are no accounts. Anyone may settle a dispute, under any name.
- Only a dispute, or a missing damage, access, use or location, calls for a revisit.
- A report of version 1 is still read, though it may have lost an observation unnoticed.
- A laptop's own damaged file is refused, and nothing is salvaged from it. Start a new file and import the last shared copy. Entries that weren't shared have to be made again.
- Locations agree within 0.0002°, which is 22 m from north to south, but only 10 m from east to west at 64° north.
- revisit.csv writes an ID such as MAR12 as it is, and a spreadsheet may read that as a date. One that could be read as a formula or be changed as a number, such as E-5, gets a ' in front. Under `also_known_as`, an ID such as 007 gets no '.
- If a failing disk can't even be read back, "Not saved" may be wrong. Trying again is safe.

## What's proved
An *observation* is one entry, and a *survey* is all the observations that a laptop holds. A building's *record* is what its form shows, and a field's *answers* are what the exports give for it.

These limits apply throughout:
- The proofs don't rule out a panic.
- They start from observations that have already been entered or read, and take two IDs to be one building only if they're equal or have been joined.
- They're about the survey that one window has. Another window may have saved more, such as a dispute that this one doesn't show yet.
- An entry that has been undone doesn't count below, and nor does its undo: neither stands, or has seen anything.
- They say what a merge, an entry or an undo does. It's only tested that each key asks for the right one, on the right building, and saves it.

**Merging**
- Merging loses no observation and makes none up. Laptops that hold the same observations have identical surveys, so the order of imports, or importing twice, makes no difference to the records.
- An observation *stands* until it's replaced by an entry that had seen it, in the same field of its building. Clearings and decisions don't count as standing. Each kind of fact belongs to its own field.
- A building has one record if anything stands for it, and otherwise none.
- A record has exactly what stands under all the building's IDs, and any set-aside rating that differs from one that stands. Matching the authors' names, which decides whether a rating is set aside or gone, is only tested.
- Clocks decide nothing. Take the same entries by the same authors, each having seen or undone the same others. Whatever the clocks said, they give the same buildings, IDs, disputes and worst damage, and the same answers in the same order. That the same keys make the same entries under other clocks is only tested, as is the order of the buildings.

**Joining**
- Two IDs that are marked different are never one building, until a join replaces that mark. The IDs of a join that no decision has replaced are one building, or else are in a dispute about identity. It's only tested that no other IDs are joined or disputed, which ID is kept, and which decisions a new one replaces.
- Separating brings back an entry that was made on one ID alone, if it was replaced only while those IDs were joined. That lasts until a decision replaces the separation.
- While its IDs are apart, an entry on a joined building replaces only other such entries. If it's replaced meanwhile, it never again hides what was entered on one ID alone, whatever is joined or separated afterwards.
- Whatever is joined, separated or undone, a rating that no entry has seen is among its building's answers.

**Disputes**
- Two differing damage ratings of a building, under any of its IDs, which no entry has seen, are both in its record's answers, and the damage is marked as disputed. Drawing and exporting those answers is only tested.
- If nothing but other people's clearings follows two differing ratings, the damage is disputed or blank, and never one quiet answer. While either stands, both are among the answers. Saying who cleared one is only tested.
- A field of the form, other than the identity, is disputed exactly when two of the facts in its record conflict. Damage, access and use conflict exactly when they differ, and locations when they're more than 0.0002° apart in latitude or longitude. Equal facts, notes and cleared fields never do. Addresses conflict exactly when they differ once case, spacing and invisible characters are evened out, and evening them out is only tested.
- The worst damage is a rating in the building's record, and none there is worse. It's missing only if the record has no rating.
- Asking for the next dispute opens a disputed field whenever there is one. Opening a disputed field gives the dialog for settling it, and asking to remove a building with a conflict or a disputed identity opens nothing. Asking to compare one whose identity is disputed opens that dispute. Which keys do those, and which building comes next, are only tested.
- The revisit list has exactly the buildings with a dispute or a missing damage, access, use or location. Its order, and writing it to revisit.csv, are only tested.
- Of the buildings that match the search, "To settle" lists exactly those with a conflict or a disputed identity, and "To revisit" those on the revisit list. Each also lists the building that was just selected or edited. Matching a search and the tabs' counts are only tested.
- Whenever the list is rebuilt, the building that it's asked to keep is still selected, even if that no longer has a record. It's only tested that each key asks to keep the right one.

**Entries**

These leave out decisions. They, and the proofs about undoing, trust the hash: each entry has an id of its own, and no entry follows itself.
- An entry replaces all that stood in its field of that building, under all its IDs, and nothing else. A note replaces nothing.
- The entry itself then stands, and is among its field's answers, unless it clears the field.
- After any entry but a note, the field is undisputed and has no other answer.
- Removing a building leaves it no record, and changes nothing that stands for any other.

**Undoing**

These hold whatever has been imported, joined or separated since the entry.
- If no other entry had seen the slip, the records are exactly those of the same survey without the slip and its undo, with the same authors and IDs. It's only tested that the same keys then make the same later entries.
- An undo changes nothing that stands in another field, or in a building with none of the entry's IDs, and joins and separates nothing. In its own field, it leaves all but the entry and what came before it, unless it lets an entry on a joined building apply again.
- The entry is never shown again, and neither it nor its undo replaces anything. It's only tested that it's your last entry, and that someone's entry on top of it replaces just what came before.
- Asking to undo takes nothing out of the history. It saves nothing if there's nothing to undo, and uses up the step exactly when its save succeeds and isn't refused.
- A message is always on show afterwards. It's only tested that it says what `z` did.
- When `z` goes ahead and when it refuses is only tested, as is that `z` and a removal go by the disputes in the file.

**Saving**
- The records on show are always those of the survey on show, and that survey is always one that was read at the start or returned by a save that succeeded. A save returns every observation that it was given, apart from an undo or a removal that it refuses. It's only tested that the file then holds them along with what it held before, and that the survey on show is the latest one that this window saved.
- Only saving a report and exporting write any file.

## What's checked whenever a report is read
Each observation's id matches its contents, each building ID is one that the form would write in that version, each decision is about two or more different IDs, each undo names a slip in a field that `z` undoes, all that an observation had seen is there in its own field, and the checksum matches. The checks themselves are tested, and not proved.

## What's only tested
- The screens and keys. Disputes of up to 30 ratings, and IDs of up to 45 characters, are drawn on screens from 50 by 12 to 250 by 70. Random keys lose no observation, and drop a disputed rating only while its dispute is shown. Each ASCII, arrow and paging key is tried with Alt, on the main screen and in the dialogs.
- The text of the exports, and finding, reading, upgrading and writing reports.
- Saving through power cuts and disk failures, and from several windows at once. Sharing and exporting include another window's entries.
- That sharing leaves a damaged copy alone, and writes all of the entries to the file that it names.
- How typed IDs and locations are read, that two spellings of an ID are one building, and the order of IDs.
- Finding twins, which is compared with trying every pair, and that no building is joined to one whose identity is disputed.
- Three laptops with random clocks and authors are compared with a model that has none, and with three whose clocks have stopped. Another model has them join, mark and separate IDs between their ratings, and undo those ratings. Random sessions are also compared with and without slips that are undone.

With 10,000 buildings, importing 20 reports, saving an entry or undoing one takes about a third of a second, also if 1,000 share an address and 1,000 pairs are joined. If each of the 20 holds all the buildings, the import takes three seconds.
