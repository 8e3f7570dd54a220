# Notes

## Open questions about the spec
None.

## Rules that must always hold
1. Every contact that I record names two units that are in the column, and the two are different.
2. A contact is reported as an inversion exactly when its upper unit comes earlier in the column than its lower one, and it's listed under its own station.
3. I can't remove a unit from the column while any contact still uses it.
4. Reordering the column recomputes every inversion, and no contact is lost or changed.
5. A code means one unit, however it's spelled, and if I type a unit's whole code, that unit is the first match. So it is if I type its whole name, and no code or other name reads the same.
6. What I've recorded is in my survey's file, or in the spare that the screen names, or else the screen says that it's in neither. What's in either is still there after the battery dies.
7. A contact only ever has units that I chose, by typing or by the arrows.
8. No spare from another run is ever overwritten or removed.
9. The program writes to my survey and in `unsaved-surveys` in my home folder, and nowhere else.
10. A contact's kind and note are only ever those that I gave to that very contact. No other action changes them or passes them to another.
11. Explaining hides nothing: every inversion is still counted and listed once, under its own station.
12. The map has every contact exactly once, at its own station, and agrees with the report on which are open and which explained.
13. A contact only ever gets a kind that I moved to, or whose name I began to type. A word that's no kind saves nothing.
14. No order of keys stops the program, except quitting. The selected row is always one that's in its list.
15. Only a yes and Enter removes anything, and only what the question named. Nothing that I type as an answer changes anything else.
16. A merge loses no contact, kind or note, and changes no contact that didn't name the merged unit.
17. A merge happens whole or not at all, only on a yes and Enter, and only for the two units that the question named.
18. From an inversion, k and Enter lead only to that very contact.
19. Looking for spares changes no file.

## Other rules
- A unit needs a code, but not a name. Codes that differ only in case are different units, and so are look-alikes from different alphabets, such as a Latin A and a Cyrillic А.
- A code, whether it's typed or in a file, loses its invisible characters and the spaces around it. Spaces inside it become one plain space, and an accent is joined to its letter (NFC). It's saved that way, and a file in which two codes then match is refused.
- Searching ignores case, accents and invisible characters, and takes ß as ss and a ligature as its letters. So do the groups of matches in README.md, except that accents count in a whole code. An accent or an invisible character doesn't start a new word.
- While the picker's text has nothing visible in it, or only an accent, the whole column is listed with no highlight, and Enter picks nothing. The first Up or Down highlights the oldest unit, and erasing the text takes the highlight away. A click, the wheel or a page key can move a highlight, but can't start one.
- The upper unit is still offered as the lower one, and is refused if it's picked. Hiding it would let its code pick some other unit.
- A station may have the same contact twice, since a fault can repeat it. Two stations may share a name or a position.
- A new station's suggested name is the last one's with its number raised, as JS-010 follows JS-009.
- A position is in decimal degrees. Latitude is from -90 to 90 and longitude from -180 to 180. What's typed is rounded to six places, and a file may have no more than six.
- A name or a note in a file may have a line break. It's kept, and the map has it, but on the screen and in the report it's a mark, and never starts a new line.
- Stations and their contacts are listed in the order that they were recorded. In the list of inversions, though, stations with an open one come first, and the rest follow under "Explained stations", which is left out if there are none.
- On a narrow screen the summary has its room before the tabs, if it's up to 36 letters long. A longer one is cut short along with them.
- In the list of stations a name has its room first, so from 50 columns up one that's up to 20 columns wide is whole. A position is beside it if it fits whole, and is otherwise left out. The selected station's position is always below the list.
- On the Inversions page, the later rows of a long inversion or a long heading start four columns in. An inversion that's taller than the whole list is cut short there, and is whole in `--report`.
- The Inversions page keeps its selected row while I'm on another page. If the list doesn't reach that row when I come back, its last row is selected.
- On a heading, or on "Explained stations", which counts as the heading below it, k and Enter first move to the inversion that they act on, so that stays selected. With no inversions, k says that there are none.
- After Enter on an inversion, its contact is in view on the Stations page, and the list of stations has the focus.
- Faults and overturned beds share one heading.
- Any contact may have any kind. A new one is unclassified and has no note. Flipping a contact, changing the column or merging units keeps both.
- What's typed or pasted on the kind is one word, in either case, and the spaces around it don't count. Any start of a kind's name chooses that kind. While the word is just one kind's first letter, any kind's first letter replaces it, even after a space.
- Any other word marks no kind. Enter, in either field, then says so and stays in that field, and the refusal goes when the word changes.
- Backspace erases the word's last letter, along with any spaces after it. With none left, the kind is what it was before the word. A long word scrolls, so that its end is in view.
- Up, Down or the wheel drops the word, and moves on from the kind that was last marked, stopping at either end. Home, End, a page key or a click on a kind drops it too.
- An inversion is explained if its kind is fault, intrusive or overturned, and is otherwise open. The summary says how many are open only if some are explained.
- A note loses the spaces around it when its form is saved. One in a file is read as it's written, as a name is.
- The Stations page shows each classified contact's kind, and as much of the selected one's note as fits. An explained inversion keeps its mark.
- Saving the form on the Inversions page, even unchanged, selects the next open inversion below, in the list as it stood before. If there's none, the selection stays with the contact.
- A file leaves out a kind that's unclassified and a note that's empty. Any kind but the five words is refused, and so is a null kind or note.
- The map's coordinates have the saved values, without the zeros that the file has at their ends.
- `--geojson` changes no file, and fails on a missing or refused one as `--report` does. Giving both is a usage error, with exit code 2.
- Every removal asks first, and there's no undo. Removing a station removes its contacts.
- A removal's answer is one word, in either case, that's typed, pasted and erased as a kind's is, except that no letter replaces another. Each question starts with none. Enter on any start of "yes" removes, and on any start of "no" cancels. Esc always cancels.
- Enter on any other answer, or on none, says to answer yes or no and keeps what I typed. That refusal goes when the word changes.
- A terminal sends Esc and a key within 50 ms of it as that key with Alt. At a question, that erases the answer and leaves the question open.
- A question that's too tall for the screen scrolls by the page keys or the wheel, and the answer stays in view.
- On the Column page, m merges the selected unit into another, which is picked as a contact's unit is. With only one unit, it says that there's nothing to merge it into.
- The merged unit is still offered in that picker. Picking it, or a unit that it has a contact with, is refused, and the picker stays open.
- A merge asks first, with the number of contacts that name the merged unit, and is answered as a removal is. A no, or Esc at either step, goes back to the page. There's no undo.
- After a merge, each contact that named the merged unit names the kept one on the same side, in the same place at its station. Two that now read the same both stay. The merged unit's code is free again. The kept unit has its own code, name and order among the others, and is selected.
- The key that closes a question or a form changes nothing if it's pressed again.
- A new file is made at the first change. One that's damaged, breaks a rule or has an unknown field is refused and left alone, with exit code 1.
- The smallest screen that has to work is 50 by 12. From there up, the words NOT SAVED stay in view whatever is open, and so does the line that I'm typing on. While a form or a question is open, the warning is one line, which leaves out the reason if there's no room for it. A spare's name may be cut short on that line, or on a crowded page if it's over 90 letters long.
- If a save fails, the screen says NOT SAVED, work goes on, and the save is tried again every two seconds.
- A change that can't be saved goes, with the whole survey, into a spare before it's shown. The warning names the spare if that holds all my work, and else says that there's no up-to-date spare. A spare that fails is tried again with the save.
- A spare is an ordinary survey file in `unsaved-surveys` in my home folder. That folder is made when it's first needed, but a missing home folder isn't.
- A run has one spare at a time, named as the survey's file with six random hexadecimal digits, in lower case, and `.json` after it. If the spare is removed, it's made again with the next try. If something else changes it, it's left alone and the run starts another.
- On starting, every file that has such a name counts as a spare of this survey, whatever it holds, and even if the survey's own file is missing. A folder doesn't count, and a file whose time can't be read counts as the oldest. A folder of spares that's missing or can't be read brings no warning.
- The warning about those spares is on every page until my first change, which includes saving a form as it was. A form or a question may cover it, and the name may be cut short if it's wider than the screen, or while a very long notice crowds the page.
- Once the survey's own file is saved, NOT SAVED goes and this run's spare is removed. If it can't be removed, that's tried again after the next save and on quitting.
- If the save still fails on quitting, the exit code is 1. The spare's path is printed if it holds all my work, and otherwise the survey is printed as JSON.
- If another program or a second copy has changed the file, it isn't overwritten, and that counts as a failed save. If the file has been removed, the next change makes it again. One that's replaced or removed after the last change isn't noticed.
