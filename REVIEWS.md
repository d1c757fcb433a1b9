# Reviews

## 2027-01-07: independent review
I read the claims and their callers, and ran the built program on a terminal. I tried a stick that's swapped while in use, links, pipes and odd file names, two windows, pasted and Turkish text, small screens, the mouse under a dialog, 1,000 edits of one field and 20 whole copies of 10,000 buildings. Failing disks and far-off clocks were tried in simulation. I found no fault in the merge itself.

### Bugs, worst first
All are fixed.

1. **A dispute was missed.** Ann rates İzmir-1 light, and Bo rates izmir-1 severe. Case shouldn't matter, but they were two buildings. So were B-12 and a B-12 that was pasted with an invisible mark. Işık Sokak and IŞIK SOKAK should agree, and were disputed.
2. **Old records went out.** One window saves "collapsed", and another on the same file shares and exports. Both should have the saved rating. They reported success, and gave "light".
3. **A note was lost.** Bo adds "Gas leak", as Ann had, and then Ann clears hers. Bo's should stay, but it had never been saved.
4. **A report was skipped.** A link named bo.json in the swap folder should be imported or refused. "Import all" left it out without a word.
5. **A failed save was hidden.** Settle a dispute of nine observations at 80 by 24, on a full disk. The form should say that it wasn't saved, but the dialog covered the message.
6. **Two choices looked the same.** Long addresses that differ in their last word were both cut off before it. So were long file names.
7. **"Not saved" could be false.** If the disk failed on the last step of a save, the entry was in the file all the same.

### For the owner to decide
The owner has decided all seven questions. A removal no longer ends a dispute unseen, a damaged copy no longer blocks sharing, and the list no longer cuts off the end of an ID. The rest stay as they were, and README.md gives them under "Limits".
