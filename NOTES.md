# Notes

## Open questions about the spec
- **Should a removal cover what an undo brings back?** Ann clears a field by mistake, and Bo imports that and removes the building before her undo reaches him. Without the slip, he'd have cleared that field too. It's assumed that rule 5 comes first, so what comes back lists the building again.
- **May undoing let an entry on a joined building apply again?** If only a slip replaced it while its IDs were apart, it applies again once they're joined, and replaces the ratings that it had seen. It's assumed so, since that's the map without the slip, and `z` still refuses if that would end a dispute.

## Rules that must always hold
1. Importing the same files in any order, or twice, gives the same buildings, IDs and records.
2. Two independent, differing damage ratings both stay visible until someone settles them, on the screen and in the exports, whatever is joined or separated. They never become one quiet answer because of someone else's clearing that had seen only one of them. If every rating has been cleared, the damage is blank.
3. A wrong laptop clock never decides a conflict, or which IDs are one building.
4. I'm only asked about facts that really conflict. An update, a matching answer or a blank that someone else filled in is taken quietly.
5. What I enter replaces only what my laptop had already shown for that field of that building, under all its IDs, and the entries before that, cleared ones included.
6. Once the form shows an entry, it's on the disk, and no import, crash or second window loses it.
7. A damaged file is refused whole, and changes nothing. That includes one that has lost an observation, unless it's a report of version 1, which has no checksum (see README.md).
8. Sharing never changes a damaged file, and when it says that it shared, the file that it names holds all of my entries.
9. A wrong join can always be undone. Once its IDs are apart, nothing entered on the joined building hides what was entered on each alone.
10. `z` never changes another field, or a building other than those that the entry was made on, and takes nothing out of the history.
11. On the main screen, `z` always says what it did, or why it did nothing.
12. What I type goes only to the field and the building that I chose. A key with Alt never closes a dialog or gives a command.
13. No rating is hidden by an undo, or by an entry that has itself been replaced while its IDs were apart.
14. An entry that `z` undoes straight away changes no map afterwards.
15. An entry that has come in since mine stays, and `z` won't take a rating out of a dispute.

## Other rules that a user would notice
- The team agrees on an ID for each building, such as a parcel number. Two IDs are joined only by someone's decision, and never by guessing.
- "Use" is what a building is for, and the scales for damage, access and use are those in README.md.
- Anyone at a laptop may settle a dispute, and their name is kept with the decision.
- A building needs a revisit if it has a dispute, or lacks its damage, access, use or location. With no search, the "To revisit" tab and its count have the same buildings as revisit.csv, apart from the building being edited.
- The building that's being edited, or was just selected, keeps its row in every tab, Duplicates included, so that the next key can't go to another building. The tab's count leaves it out.
- If anything but my own `x` in this window unlists the selected building, it keeps its row, with a blank form that says so, until I move away. Counts and exports leave it out. `x` does nothing there, and the other keys work as usual.
- Changing tabs or starting a search selects the first row. Ending a search, with Esc or by finding a blank, keeps the selection.
- IDs are shown in capitals. Case, repeated spaces and invisible characters don't matter, and i, ı, İ and I are one letter. Accents and punctuation do matter, so B-12 and B12 are two buildings until someone joins them. A report that holds an ID that the form never wrote, such as b-12 or an empty one, counts as damaged.
- Wherever IDs are sorted, their numbers go by value, so B-2 comes before B-12. IDs that tie, such as B-012 and B-12, go by their characters.
- Buildings in an older report whose IDs match by that rule become one, and their differing facts are disputed. An ID there with nothing visible in it becomes (BLANK).
- Addresses agree if they match as IDs would. Locations agree if they're within 0.0002° (about 20 m) in both latitude and longitude. The exports then give the first in sorted order.
- A location needs a decimal point in both numbers, and is rounded to six places.
- On the map, a building with no location has no geometry, and one with a disputed location has a point for each side.
- Notes add up and never conflict. They can be cleared together, but not edited.
- Picking a choice again confirms it, as a new observation that can conflict. Text that's blank or left unchanged records nothing.
- A dispute names all of its sides first, and then who observed each. Every rating is in view on a screen of at least 50 by 12, but the observations may need scrolling. From 80 by 24, the settle dialog keeps a rating's choices and keys in view, and so does `j`. The arrows then scroll what's above them.
- The list shows IDs of up to 20 characters whole from 80 columns, and of up to 10 from 50. To make room, it takes width from the form, and then drops its Damage column. "To do" always says which buildings to settle. An ID that doesn't fit there, or in the form's title, loses its middle and keeps at least its last six characters. One of wide characters, such as 町, may take two lines.
- If the tabs don't all fit, those that aren't chosen are cut to "…", from the last.
- A disputed field always opens with its observations, and Enter alone never settles it. Any answer may settle it, even one that neither side gave. Two coordinators who decide differently make a new dispute.
- Clearing a field or removing a building takes back only what that laptop had seen. Someone else's independent entry stays, and keeps the building listed. Only in the damage can that make a dispute, as README.md says.
- Two clearings, of one rating each, leave the damage blank, with no dispute.
- Names match as IDs do, so Ann Lee and ANN  LEE are one volunteer, but AnnLee is another.
- A rating that's set aside is shown only while a differing one stands. It then names everyone whose clearing follows it, and isn't struck out in the history. While the damage is blank, there's nothing to clear, even for that rating's author.
- A building with a dispute can't be removed, even if only another window on the same file has shown it. A removed building keeps its history, which shows again if its ID is added.
- An entry or an import that can't be saved isn't made, and the form says so. If the disk fails but the file reads back with the change in it, the form says that it may not be kept. If it can't even be read back, "Not saved" may be wrong. Trying again is safe.
- A second window on the same file shows the first one's entries after its own next entry, undo, import, share or export. If that file can't be used, sharing and exporting send what's on show, with a warning.
- Import offers the .json files directly in the swap folder, apart from hidden ones. A link is followed within that folder, and refused if it leads out. A refused file doesn't stop the others. An import can't be undone.
- Sharing adds to NAME.json in the swap folder, so two volunteers with one name don't overwrite each other. If that file is damaged, or is of a later version, it adds to the first of NAME-2.json, NAME-3.json and so on that's missing or sound, and names them all. It fails if the folder is missing or the disk fails.
- The program won't start on a damaged file of its own, and leaves it as it is, with no salvage. Start a new file and import the last shared copy.
- The revisit list starts with buildings whose damage is missing or disputed, and then goes from the worst damage to the least.

### Joining IDs
- Two listed buildings are likely twins, unless marked different, if any of their IDs have the same letters and numbers in order, ignoring spaces, punctuation, symbols and leading zeros. They also are if any of their addresses agree, unless both have locations and none of those agree. A likely twin isn't a dispute or a reason to revisit.
- A decision joins two buildings, marks them different, or separates all the IDs of a joined one, which marks each different from the rest. Enter alone decides nothing. A decision is saved, shared and shown in the history like any entry, but never lists a building by itself.
- A decision covers every ID of both buildings, and replaces the decisions that its laptop had seen that say otherwise. Joining two of three IDs that were separated leaves the third marked different from both.
- Joins chain. A joined building goes by the ID that was kept, and if independent joins kept different IDs, by the first of those in list order. It's found by any of its IDs, and adding any of them lists it again after a removal.
- A joined building has the observations of all its IDs, whenever they arrive. Joining settles nothing: facts that conflict are an ordinary dispute, even from one author, and ratings that were set aside count.
- An entry on a joined building, removal included, replaces what was shown under all its IDs. If any of those IDs come apart, it stays with the ID that the building went by, and replaces only other such entries there. What it had replaced stands again. If they're joined again, it applies again, unless it was replaced while they were apart, even by an entry on another join that has since been separated. Applying again includes a removal, and the form says so if the building then isn't listed.
- If joins connect two IDs that are also marked different, all the connected IDs stay apart, and each one that's listed has its identity disputed. Settling joins or separates them all. Until then they can't be removed or joined to another, though another can be marked different from them.
- A report is written as version 3 until it holds a decision or an undo, so older builds can read it until then.

### Undoing
- On the main screen, `z` undoes my last entry in this window, if that set or cleared a damage, access, use, location or address. The message for an entry that can be undone ends "Press z to undo."
- There's one step, and no redo. At the start, after an undo or after any other kind of entry, there's nothing to undo. Nothing else uses up the step, not even a save that failed or may not be kept.
- After `z`, every laptop's records are as if the slip had never been made, through later clearings, imports, joins and separations too. What comes back has its own author and ID, and a rating that was set aside is set aside again. Undoing a settlement brings the dispute back, with its own authors.
- It selects the building, whatever the tab or search, unless it can't be saved. If that leaves nothing to keep the building listed, it says so.
- An entry that had seen the slip replaces what came before the slip. An independent one meets what comes back, and may be disputed. If the field then differs from what it had, `z` says what it has now.
- If the undo would take a rating out of a dispute, even my own, `z` only selects that building, and says to settle it. That goes by all that the file holds, another window's entries included.
- An undo that an older build wrote is an ordinary entry of the old answer, in the name of whoever pressed `z`.
