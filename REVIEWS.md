# Reviews

## 2027-01-07: independent review
I read the claims and their callers, and ran the built program on a terminal. I tried a stick that's swapped while in use, links, pipes and odd file names, two windows, pasted and Turkish text, small screens, the mouse under a dialog, 1,000 edits of one field and 20 whole copies of 10,000 buildings. Failing disks and far-off clocks were tried in simulation. I found no fault in the merge itself.

### Bugs, worst first
All are fixed.

1. **A dispute was missed.** Ann rates İzmir-1 light, and Bo rates izmir-1 severe. Case shouldn't matter, but they were two buildings. So were B-12 and a B-12 that was pasted with an invisible mark. Işık Sokak and IŞIK SOKAK should agree, and were disputed.
2. **Old records went out.** One window saves "collapsed", and another on the same file shares and exports. Both should have the saved rating. They reported success, and gave "light".
3. **A note was lost.** Bo adds "Gas leak", as Ann had, and then Ann clears hers. Bo's should stay, but it had never been saved.
4. **A report was skipped.** A link named bo.json in the swap folder should be imported or refused. "Import all" left it out without a word.
5. **A failed save was hidden.** Settle a dispute of nine observations at 80 by 24, on a full disk. The form should say that it wasn't saved, but the dialog covered the message.
6. **Two choices looked the same.** Long addresses that differ in their last word were both cut off before it. So were long file names.
7. **"Not saved" could be false.** If the disk failed on the last step of a save, the entry was in the file all the same.

### For the owner to decide
The owner has decided all seven questions. A removal no longer ends a dispute unseen, a damaged copy no longer blocks sharing, and the list no longer cuts off the end of an ID. The rest stay as they were, and README.md gives them under "Limits".

## 2027-01-08: independent review, after joining and undoing
I read the claims and their callers, and ran the built program on a terminal. I tried `z` after imports, removals, joins and separations, from two windows, and with the laptop's file cut short, replaced or deleted. I also tried pasted control characters, a screen of 50 by 12, 5,000 pairs that were joined twice, and 60,000 buildings, where an undo takes two seconds. In 150 random sessions of three laptops, `z` straight after an entry always restored the map, and the laptops always ended up agreeing.

### Bugs, worst first
None is fixed yet.

1. **`z` ends a dispute that another window has saved.**
   - Input: Bo adds B-1, rates it light and shares. Ann adds B-1 and rates it collapsed. She opens a second window on the same file and imports there, and it shows and exports `DISPUTED: light / collapsed`. She presses `z` in the first window.
   - Right: "Not undone", with both ratings kept, as happens with one window. README.md says "If your rating has since become a side of a dispute, `z` won't take that side away", and NOTES.md says the same.
   - Seen: "Undid your entry, but kept what has come in since. The damage of B-1 is now light." The map has light, with no dispute, though nobody settled it.
2. **Joining again brings back an entry that was replaced while the IDs were apart, and it hides a rating.**
   - Input: on one laptop, add B and rate it collapsed, then add C and A. Join B to A, keeping A, rate it light and separate them. Join C to A, keeping A, rate it undamaged and separate them. A now shows just undamaged, and B collapsed. Join B to A again, keeping A.
   - Right: `DISPUTED: undamaged / collapsed`, as happens if A is rated undamaged without C. TICKET.md, README.md and NOTES.md say that an entry doesn't apply again if "it was replaced while they were apart", and light was.
   - Seen: `DISPUTED: undamaged / light`, with a `worst_damage` of light. Collapsed is gone from the map. If the damage is cleared in place of being rated light, the map ends with undamaged and no dispute at all.
3. **Clearing a field can move the form to another building, which gets the next entry.**
   - Input: Ann adds B-1 and B-2, rates B-2 undamaged and shares. Bo imports that, removes B-1 and shares. Meanwhile Ann rates B-1 severe. She imports, and B-1 stays listed. With B-1 selected, she clears its damage and rates it again: `d`, `0`, `d`, `5`.
   - Right: B-1 is collapsed, and B-2 is unchanged. NOTES.md says that the building being edited keeps its row, "so that the next key can't go to another building". At the least, the form should say that B-1 is no longer listed, as `z` does.
   - Seen: after `d`, `0`, it says only "Saved the damage of B-1. Press z to undo.", but B-1's row is gone and B-2 is selected. B-2 becomes collapsed, and B-1 is off the map.

### For the owner to decide
These follow from the rules in NOTES.md, and from an undo's being an ordinary entry. Each could hurt.

1. **Should an undone slip still bury a rating that was set aside?** Bo rates B-1 collapsed, and Cy clears it. Ann sees a blank, rates it by mistake and presses `z`. Di's independent undamaged then arrives, and the map says undamaged. Without the slip, it says `DISPUTED: undamaged / collapsed`.
2. **Should a rating that `z` puts back count as mine?** Bo rates B-1 collapsed. Ann changes it by mistake, presses `z`, and later removes B-1. That now takes collapsed back for good, so Cy's independent undamaged is the quiet answer. Without the slip, it's a dispute. Likewise, once a settlement is undone, the settle dialog names Ann on every side, and no longer says whom to ask.
3. **Should `z` copy a rating to a building that was wrongly joined?** B12 is undamaged, and is joined to B-12, which nobody has rated, keeping B-12. Ann rates it by mistake and presses `z`. After they're separated, B-12 is undamaged too, and its damage is no longer missing. If the separation is imported before `z`, it says "Put the damage of B-12 back to undamaged.", though B-12 alone never was.
