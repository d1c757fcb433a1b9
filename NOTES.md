# Notes

## Rules that must always hold
1. Importing the same files in any order, or twice, gives the same buildings, IDs and records.
2. Two independent, differing damage ratings both stay visible until someone settles them, on the screen and in the exports, whatever is joined or separated. They never become one quiet answer because of someone else's clearing that had seen only one of them. If every rating has been cleared, the damage is blank.
3. A wrong laptop clock never decides a conflict, or which IDs are one building.
4. I'm only asked about facts that really conflict. An update, a matching answer or a blank that someone else filled in is taken quietly.
5. What I enter replaces only what my laptop had already shown for that field of that building, under all its IDs, and the entries before that, cleared ones included.
6. Once the form shows an entry, it's on the disk, and no import, crash or second window loses it.
7. A damaged file is refused whole, and changes nothing. That includes one that has lost an observation, unless it's a report of version 1, which has no checksum.
8. Sharing never changes a damaged file, and when it says that it shared, the file that it names holds all of my entries.
9. A wrong join can always be undone. Once its IDs are apart, nothing entered on the joined building hides what was entered on each alone. An entry that has itself been replaced while its IDs were apart hides no rating, whatever is joined later.
10. `z` takes back my slip and nothing else, so an entry that's undone straight away changes no map afterwards. It never changes another field, or a building other than those that the entry was made on, and takes nothing out of the history. An entry that has come in since mine stays, the undo itself hides no rating, and `z` won't take a rating out of a dispute.
11. On the main screen, `z` always says what it did, or why it did nothing.
12. What I type goes only to the field and the building that I chose. A key with Alt never closes a dialog or gives a command.

## Other rules that a user would notice

### IDs and names
- IDs are shown in capitals. Case, repeated spaces and invisible characters don't matter, and i, ı, İ and I are one letter. Accents and punctuation do matter. Volunteers' names match in the same way, and so do addresses that agree.
- Wherever IDs are sorted, their numbers go by value, so B-2 comes before B-12. IDs that tie, such as B-012 and B-12, go by their characters.
- Buildings in an older report whose IDs match become one, and their differing facts are disputed. An ID there with nothing visible in it becomes (BLANK).

### Entries and disputes
- A location needs a decimal point in both numbers, and is rounded to six places. Of the addresses or locations that agree, the exports give the first in sorted order.
- Notes add up and never conflict. They can be cleared together, but not edited.
- Picking a choice again confirms it, as a new observation that can conflict. Text that's blank or left unchanged records nothing.
- A disputed field always opens with its observations, and Enter alone never settles it or decides an identity. Any answer may settle it, even one that neither side gave. Two coordinators who decide differently make a new dispute.
- Someone else's independent entry outlasts a clearing or a removal, and keeps the building listed. Only in the damage can that make a dispute.
- A later rating, or its own author's clearing, takes a rating back for good even if it had seen that only through other entries. Clearings in old reports follow the same rules.
- A rating that's set aside is shown only while a differing one stands. It then names everyone whose clearing follows it, and isn't struck out in the history. While the damage is blank, there's nothing to clear, even for that rating's author.
- A building with a dispute can't be removed, even if only another window on the same file has shown it. A removed building keeps its history, which shows again if any of its IDs is added.

### Joining IDs
- Twins are looked for among all the IDs and addresses of two listed buildings that aren't marked different. Symbols count as punctuation, and locations tell two buildings apart only if both have some and none of those agree. A likely twin isn't a dispute or a reason to revisit.
- A decision is saved, shared and shown in the history like any entry, but never lists a building by itself. It covers every ID of both buildings, and replaces the decisions that its laptop had seen that say otherwise. Joining two of three IDs that were separated leaves the third marked different from both.
- Joins chain. If independent joins kept different IDs, the building goes by the first of those in list order. It's found by any of its IDs, and takes in what arrives later under any of them. Its ratings conflict even if they have one author, or were set aside.
- While its IDs are apart, an entry on a joined building replaces only other such entries, under the ID that it went by. If a removal applies again after a second join, the form says that the building isn't listed.
- Buildings whose identity is disputed can't be joined to another, though another can be marked different from them.

### Undoing
- The message for an entry that can be undone ends "Press z to undo." There's nothing to undo at the start, after an undo or after any other kind of entry. Nothing else uses up the step, not even a save that failed or may not be kept.
- An entry that had seen the slip replaces what came before the slip. An independent one meets what comes back, and may be disputed.
- What an undo brings back outlasts a removal that hadn't seen it, and lists the building again.
- An undo may let an entry on a joined building apply again, if only the slip had replaced it while its IDs were apart. It then replaces the ratings that it had seen.

### The list and the screen
- The selected building keeps its row, so that the next key can't go to another. That holds in every tab, whatever the search, after `z` has selected it and when a search ends, by Esc or by finding a blank. The tab's count leaves it out if it doesn't belong there. Changing tabs or starting a search selects the first row.
- If anything but my own `x` in this window unlists the selected building, it keeps its row until I move away, with a blank form that says so. Counts and exports leave it out. `x` does nothing there, and the other keys work as usual. If it was `z` that unlisted it, the message says so too.
- A dispute names all of its sides first, and then who observed each. Every rating is in view on a screen of at least 50 by 12, but the observations may need scrolling. From 80 by 24, the settle dialog keeps a rating's choices and keys in view, and so does `j`. The arrows then scroll what's above them.
- The list shows IDs of up to 20 characters whole from 80 columns, and of up to 10 from 50. To make room, it takes width from the form, and then drops its Damage column. "To do" always says which buildings to settle. An ID that doesn't fit there, or in the form's title, loses its middle and keeps at least its last six characters. One of wide characters, such as 町, may take two lines.
- If the tabs don't all fit, those that aren't chosen are cut to "…", from the last.

### Files
- An entry, an undo or an import that can't be saved isn't made, the selection stays, and the form says so. If the disk fails but the file reads back with the change in it, the form says that it may not be kept.
- A second window on the same file shows the first one's entries after its own next entry, undo, import, share or export. If that file can't be used, sharing and exporting send what's on show, with a warning.
- Import offers the .json files directly in the swap folder, apart from hidden ones. A link is followed within that folder, and refused if it leads out. A refused file doesn't stop the others. An import can't be undone.
- Sharing adds to its file, so two volunteers with one name don't overwrite each other. A copy of a later version counts as damaged, and the message names every damaged copy that was passed over. Sharing fails if the folder is missing or the disk fails.
- A report is written as version 3 until it holds a decision or an undo, so older builds can read it until then. One that holds an ID that the form never wrote, such as b-12 or an empty one, counts as damaged.
- On the map, a building with no location has no geometry, and one with a disputed location has a point for each side.
- The revisit list starts with buildings whose damage is missing or disputed, and then goes from the worst damage to the least.
