# Reviews

## 2027-01-07: independent review
I drove the built program on a terminal, with keys pressed twice, pastes, clicks, small windows, names in many alphabets, and 60,000 random events. I gave it files that were damaged, linked, replaced, removed and open in two copies, and one with 10,000 stations. I also ran `stet test --for 5m`, and read the claims and the guards. Nothing panicked or was slow, and no file was left damaged.

### Bugs, worst first
All three are now fixed.
1. **A second y after a removal's question reorders the column.** With the units L, M, T and a contact that uses L, type `2xyy`. The answer was only "yes, remove it", so the column should stay as it is. The program swapped L and M, saved that, and replaced "Can't remove L" with a green notice. Holding y took a unit to the young end, and the report then had a fault that isn't there.
2. **The search misses some names that were typed correctly.** `WEISS` should find "Weißjura" and `weiß` should find "WEISSJURA", since searching ignores case. `tuff` should find "Tuﬀ", as it's copied from a PDF with one character for the ff. Two words should be found with a no-break or a Japanese space between them. Each had no match.
3. **A line break in a name makes a false line in the screen's list of inversions.** In the file, name a station `K1\nStation fake`. The list should have one heading for it, as `--report` does. It had "Station K1" with nothing below it, and then K1's inversions under "Station fake". Notices and questions were split in the same way.

### For the owner to decide
The spec didn't settle these, so the review left them as they were built. The owner has since decided them all, and NOTES.md has today's rules.
- **Should unsaved work go to a second file?** While NOT SAVED is up, q quits without asking, and the JSON that it prints is the only copy. If the terminal is closed instead, that work is gone. The program could save beside the survey, but today it may write only the one file.
- **Should it notice a file that's replaced or removed after the last change?** It looks only when it saves. I added a unit, put an older file back and quit: the exit code was 0, and the unit was gone. It could look again on quitting, but would then also complain when a second copy had only added to the file.
- **Should letters from different alphabets that look alike be one code?** A Latin A and a Cyrillic А can both be in the column, and the report says "A over younger А". Typing a Latin C1 didn't find the Cyrillic С1, and offered Cq1. The blank Braille character is a code too. The program could refuse such pairs, or match one by the other.
- **Should Enter pick a unit when nothing has been typed?** The oldest unit starts out highlighted, so `cmoi⏎⏎` records the schist on top of it. The notice says so, but it's never an inversion, so nothing is red. The lower unit could need a letter or an arrow first.
- **Is undo needed?** A removed station and its contacts are gone from the file at once. Moving a unit and flipping a contact each take one key and don't ask, though each can be reversed by hand.
- **How small a screen has to work?** At 50 columns the list of stations has positions but no names, and at 80 a name may be cut to 12 letters. The selected one's name is still above its contacts. On a short screen an open form can cover NOT SAVED until it's closed. The name could be given room before the position.
- **Are grid references needed?** "NC 1880" is refused with a clear reason, so someone who maps on a grid has to convert each position.
- **Should faults and overturned beds be told apart?** All are under one heading, and so is an older rock on top of a younger intrusion. Telling them apart would need more to be recorded at each contact.

## 2027-01-07: second independent review, after merging was added
I drove the built program on a terminal: merges and their refusals, edits to names and notes that have line breaks, searches in many alphabets, and every page and form at 50 by 12 under NOT SAVED. I sent it 144,000 random keys, pastes, clicks and resizes, on surveys full of odd characters. I gave it files that were linked, piped, cut short, moved, replaced, too large to write and edited by hand, and surveys with 2,000 units and 30,000 contacts, or 10,000 contacts at one station. Nothing panicked or was slow, and no save damaged a file. I found no bug in merging itself.

### Bugs, worst first
This is now fixed.
1. **Typing a unit's exact name picks another unit, if that one has the word after a slash.** Take a column that is, oldest first, Cs Shale, Cb Basalt and Cl Limestone/Shale. At a station, type `cShale⏎Basalt⏎`.
   - It should record Cs over Cb, which is an inversion. SPEC.md has the geologist pick from the closest matches, NOTES.md says that the closest comes first after any whole code, and no name is closer to "Shale" than Shale. With the third unit named Limestone-Shale, that's what happens.
   - The program listed Limestone/Shale first and highlighted it, and saved Cl over Cb. `--report` then said "no inversions". Shale was the second row, so it takes a look at the list to notice.
   - In the same way, `gravel` put Sand/Gravel before Gravel, `mudstone` put Sandstone/Mudstone before Mudstone, and `gran` put Gneiss/Granulite before Granite.

### For the owner to decide
The owner has since said yes to the first two, and left the rest as they are. The keys below start from the survey in the merge ticket, where station A has M over X, a fault, and then M over Od.
- **Should Enter on an inversion select that contact?** It selects only the station. I went to M over Od with `3`, Down, Down and Enter, and pressed Tab and f. That flipped M over X, without asking. A spare Enter leads there too: after `3`, Down and `kfault⏎⏎⏎`, the next `kintr⏎⏎` changed M over X again, and not the next open inversion.
- **Should the program say on starting that there's a spare?** I closed the terminal under NOT SAVED. The work was safe in the spare, but the next run showed the older survey with no word of it. After a dead battery it would be easy to carry on without that work.
- **Should a spare be as private as its survey?** The survey had mode 600, and its spare had 644, so anyone who can enter the home folder can read it.
- **Should one first letter still replace another on the kind?** It's in NOTES.md, but it lets some words that are no kind be saved. `fo`, as for fold, saved overturned, `di` saved intrusive, and so did `fin`. Each of those kinds explains an inversion. The whole word `fold` is refused.
- **Should the search take a plain character for a typeset one?** `J1` doesn't find the code J₁, and `hell's` doesn't find Hell’s Mouth Grit with its curly apostrophe. A legend that's pasted from a paper may have both.
- **Is it enough to refuse a merge of two units that meet?** That's the open question in NOTES.md. The only way on is to remove each such contact, along with its note, and the refusal names one station at a time.
- **Do two earlier decisions still hold, now that one answer can change many contacts?** There's no undo, and nothing records which contacts named the merged unit. And a file that's replaced after the last change still isn't noticed: I merged, put the older file back and quit, and the exit code was 0, with the merge gone.

## 2027-01-07: third independent review
I drove the built program on a terminal, where the last two reviews hadn't looked. I typed whole names from legends of lettered beds and mixed rock types. I typed 200 random sessions both all at once and a key at a time, and each pair saved the same file. I tried resizing with a form open or the contacts in focus, retries behind each form, four signals under NOT SAVED, odd file names and home folders, a note of 100 KB, and files with repeated fields, exponents, a byte-order mark or another encoding. Nothing panicked or was slow, and no work was lost.

### Bugs, worst first
This is now fixed.
1. **Typing a unit's exact name picks another unit, when the name has several words.** The second review's bug needs a slash, and these have none. In each case the named unit should be first: SPEC.md has the geologist pick from the closest matches, NOTES.md puts the closest first after any whole code, and nothing is closer than the whole name. It was further down the list, so it takes a look at the list to notice.
   - **A lettered bed.** The column is, oldest first, J1 Bed A, Sh Shale and J2 Bed B. At a station, `cShale⏎Bed B⏎` should record Sh over J2, an inversion. The program saved Sh over J1, and `--report` said "no inversions". In the same way `Coal C` put Coal A first, `Facies F` put Facies A first, and `Member M` put Member A first. The merge picker does it too: on a unit X, `mBed B⏎` asked to merge X into J1.
   - **The same words in another order.** The column is Sm Sandstone and mudstone, Li Limestone and Ms Mudstone and sandstone. `cLimestone⏎Mudstone and sandstone⏎` should record Li over Ms, an inversion. The program saved Li over Sm, and `--report` said "no inversions". With the two answers swapped, it reported an inversion that isn't there. `Biotite hornblende granite` put Hornblende biotite granite first, and `Gravel and sand` put Sand and gravel first.

### For the owner to decide
The owner has since had k act on a heading, and left the rest as they are. The keys below start from the survey in the merge ticket.
- **Should k say something on a station's heading?** The Inversions page opens on one, where k does nothing and says nothing, so what's typed next acts on the page. `3kfault⏎fault breccia⏎` went to the station and opened its form, with A's name changed to "Accia". Two more Enters saved that.
- **Should NOT SAVED go once the file holds just what's on the screen?** Under NOT SAVED, I copied the spare over the survey while the program was still running. The warning stayed, and quitting said "can't save the survey" with exit code 1, though the file had all the work.
- **Should the picker be wider on a wide screen?** It cuts a name at about 40 letters, even at 120 columns. "Fucoid Beds of the An t-Sron Formation, lower member" and its upper member then differ only in their codes.
