# Reviews

## 2027-01-07: independent review
I read the claims and their callers, and ran the built program on a terminal. I tried a stick that's swapped while in use, links, pipes and odd file names, two windows, pasted and Turkish text, small screens, the mouse under a dialog, 1,000 edits of one field and 20 whole copies of 10,000 buildings. Failing disks and far-off clocks were tried in simulation. I found no fault in the merge itself.

### Bugs, worst first
All are fixed.

1. **A dispute was missed.** Ann rates İzmir-1 light, and Bo rates izmir-1 severe. Case shouldn't matter, but they were two buildings. So were B-12 and a B-12 that was pasted with an invisible mark. Işık Sokak and IŞIK SOKAK should agree, and were disputed.
2. **Old records went out.** One window saves "collapsed", and another on the same file shares and exports. Both should have the saved rating. They reported success, and gave "light".
3. **A note was lost.** Bo adds "Gas leak", as Ann had, and then Ann clears hers. Bo's should stay, but it had never been saved.
4. **A report was skipped.** A link named bo.json in the swap folder should be imported or refused. "Import all" left it out without a word.
5. **A failed save was hidden.** Settle a dispute of nine observations at 80 by 24, on a full disk. The form should say that it wasn't saved, but the dialog covered the message.
6. **Two choices looked the same.** Long addresses that differ in their last word were both cut off before it. So were long file names.
7. **"Not saved" could be false.** If the disk failed on the last step of a save, the entry was in the file all the same.

### For the owner to decide
The owner has decided all seven questions. A removal no longer ends a dispute unseen, a damaged copy no longer blocks sharing, and the list no longer cuts off the end of an ID. The rest stay as they were, and README.md gives them under "Limits".

## 2027-01-08: independent review, after joining and undoing
I read the claims and their callers, and ran the built program on a terminal. I tried `z` after imports, removals, joins and separations, from two windows, and with the laptop's file cut short, replaced or deleted. I also tried pasted control characters, a screen of 50 by 12, 5,000 pairs that were joined twice, and 60,000 buildings, where an undo takes two seconds. In 150 random sessions of three laptops, `z` straight after an entry always restored the map, and the laptops always ended up agreeing.

### Bugs, worst first
All are fixed.

1. **`z` ends a dispute that another window has saved.**
   - Input: Bo adds B-1, rates it light and shares. Ann adds B-1 and rates it collapsed. She opens a second window on the same file and imports there, and it shows and exports `DISPUTED: light / collapsed`. She presses `z` in the first window.
   - Right: "Not undone", with both ratings kept, as happens with one window. README.md says "If your rating has since become a side of a dispute, `z` won't take that side away", and NOTES.md says the same.
   - Seen: "Undid your entry, but kept what has come in since. The damage of B-1 is now light." The map has light, with no dispute, though nobody settled it.
2. **Joining again brings back an entry that was replaced while the IDs were apart, and it hides a rating.**
   - Input: on one laptop, add B and rate it collapsed, then add C and A. Join B to A, keeping A, rate it light and separate them. Join C to A, keeping A, rate it undamaged and separate them. A now shows just undamaged, and B collapsed. Join B to A again, keeping A.
   - Right: `DISPUTED: undamaged / collapsed`, as happens if A is rated undamaged without C. TICKET.md, README.md and NOTES.md say that an entry doesn't apply again if "it was replaced while they were apart", and light was.
   - Seen: `DISPUTED: undamaged / light`, with a `worst_damage` of light. Collapsed is gone from the map. If the damage is cleared in place of being rated light, the map ends with undamaged and no dispute at all.
3. **Clearing a field can move the form to another building, which gets the next entry.**
   - Input: Ann adds B-1 and B-2, rates B-2 undamaged and shares. Bo imports that, removes B-1 and shares. Meanwhile Ann rates B-1 severe. She imports, and B-1 stays listed. With B-1 selected, she clears its damage and rates it again: `d`, `0`, `d`, `5`.
   - Right: B-1 is collapsed, and B-2 is unchanged. NOTES.md says that the building being edited keeps its row, "so that the next key can't go to another building". At the least, the form should say that B-1 is no longer listed, as `z` does.
   - Seen: after `d`, `0`, it says only "Saved the damage of B-1. Press z to undo.", but B-1's row is gone and B-2 is selected. B-2 becomes collapsed, and B-1 is off the map.

### For the owner to decide
The owner has decided all three questions. After `z`, the records are as if the slip had never been made.

## 2027-01-08: second review, of what the first left out
I read the code, and ran the built program on a terminal. I tried editing keys in the text dialogs, both exports of joined buildings, joins of 3 to 100 IDs and taking one out, disputes of nine IDs, and resizing down to 1 by 1 with a dialog open. I also tried odd command lines, folders that appear after the start, two windows with one through a link, killing the program around saves and shares, and 10,000 disputed buildings at one address, where nothing took over half a second. I found no new fault in merging or saving. I didn't try the three bugs above again, or check what README.md calls proved.

### Bugs, worst first
The first is fixed. The owner has kept the second as it is, and README.md says so.

1. **An editing key with Alt closes a text dialog, and the rest of the typing changes the building.**
   - Input: add B-1, rate it collapsed, and give it the address "13 Oak St". To correct the number, press `t`, Home and Alt-D (delete a word), and type `12` and Enter. Or, in a note, type "Rear exti", press Alt-Backspace (delete the last word) and type "exit stairway".
   - Right: the key edits the text or does nothing, and only that field changes. These are a terminal's usual editing keys, and the dialog offers only Esc for closing it. Someone who's copying from paper won't see it close.
   - Seen: the dialog closes, the text is lost, and the keys that follow are commands. The first input makes B-1 undamaged, and leaves its address as it was. The second exports, and then removes B-1 with its rating and notes. `z` then says "Nothing to undo." Alt-B (back a word) closes the dialog too.
2. **revisit.csv doesn't keep a joined building's other ID from being changed as a number.**
   - Input: add 007 and 7, join them, keeping 7, and export.
   - Right: `also_known_as` is `'007`, as the `building` column had it before the join. README.md says that an ID that could "be changed as a number" gets a ' in front.
   - Seen: it's `007`, which a spreadsheet would read as 7. 12E5 and the 18-digit 400638133393123456 get no ' there either.

### For the owner to decide
The owner has decided all six questions. The selection now stays when a search ends or the building is unlisted. The rest stay as they were, and README.md says so.
