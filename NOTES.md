# Notes

## Open questions about the spec
None.

## Rules that must always hold
1. Every contact names two different units that are in the column, so I can't remove a unit while any contact uses it.
2. A contact is reported as an inversion exactly when its upper unit comes earlier in the column than its lower one. Explained or not, it's counted and listed once, under its own station.
3. Reordering the column recomputes every inversion, and no contact is lost or changed.
4. The map has every contact exactly once, at its own station, and agrees with the report on which are open and which explained.
5. A code means one unit, however it's spelled, and if I type a unit's whole code, that unit is the first match. So it is if I type its whole name, and no code or other name reads the same.
6. A contact only ever has units and a kind that I chose, by typing or by moving to them. A word that's no kind saves nothing.
7. A contact's kind and note are only ever those that I gave to that very contact. No other action changes them or passes them to another, and from an inversion, k and Enter lead only to that contact.
8. Only a yes and Enter removes or merges anything, and only what the question named. Nothing that I type as an answer changes anything else.
9. A merge happens whole or not at all. It loses no contact, kind or note, and changes no contact that didn't name the merged unit.
10. What I've recorded is in my survey's file, or in the spare that the screen names, or else the screen says that it's in neither. What's in either is still there after the battery dies.
11. The program writes to my survey and in `unsaved-surveys` in my home folder, and nowhere else. No spare from another run is ever overwritten or removed, and looking for spares changes no file.
12. No order of keys stops the program, except quitting. The selected row is always one that's in its list.

## Other rules

### Units
- A unit needs a code, but not a name. Codes that differ only in case are different units, and so are look-alikes such as a Latin A and a Cyrillic А.
- A code, typed or in a file, loses its invisible characters and the spaces around it. Spaces inside it become one plain space, and an accent is joined to its letter (NFC). It's saved that way, and a file in which two codes then match is refused.
- A unit that's moved stays selected. After a merge, the kept unit is selected, with its code, name and order as they were, and the merged unit's code is free again.
- A merge's question gives the number of contacts that name the merged unit. Each keeps its sides and its place at its station, even if two then read the same. With only one unit, m says that there's nothing to merge it into.

### The picker
- Searching also ignores invisible characters, and takes ß as ss and a ligature as its letters. An accent or an invisible character doesn't start a new word.
- While the text has nothing visible in it, or only an accent, the whole column is listed with no highlight. The first Up or Down highlights the oldest unit, and erasing the text takes the highlight away. A click, the wheel or a page key can move a highlight, but can't start one.
- The upper unit is still offered as the lower one, and the merged unit as the one to keep, since hiding either would let its code pick some other unit. Picking it is refused, and after any refusal the picker stays open.

### Stations and contacts
- Stations and their contacts are listed in the order recorded, also within each part of the list of inversions. Two stations may share a name or a position, and a station may have the same contact twice.
- A new station's suggested name is the last one's with its number raised, as JS-010 follows JS-009.
- A position is in decimal degrees, with latitude from -90 to 90 and longitude from -180 to 180. What's typed is rounded to six places, and a file may have no more than six. The map leaves out the zeros at their ends.
- Any contact may have any kind, and a new one is unclassified, with no note. Adding or flipping a contact warns me if it's then an inversion.
- The form for a kind starts with the contact's kind and note. A note loses the spaces around it when the form is saved, but a name or a note in a file is read as it's written.

### Typing a kind or an answer
- Each is one word, typed or pasted in either case, and the spaces around it don't count. Backspace erases its last letter, with any spaces after that, and a long word scrolls so that its end is in view.
- Enter on a word that's no kind or no answer says so, and leaves the word and the focus where they were. The refusal goes when the word changes.
- While a kind's word is just one kind's first letter, any kind's first letter replaces it, even after a space. A word that's no kind marks none, and with no word the kind is what it was before.
- Up, Down or the wheel drops a kind's word, and moves on from the kind that was last marked, stopping at either end. Home, End, a page key or a click on a kind drops it too.
- Each question starts with no answer, and Enter on none is refused. Esc with another key within 50 ms arrives as that key with Alt, which erases the answer and leaves the question open.
- The key that closes a question or a form changes nothing if it's pressed again.

### The Inversions page
- "Explained stations" is left out if there are none, and the summary says how many are open only if some are explained.
- The page keeps its selected row while I'm on another. If the list doesn't reach that row when I come back, its last row is selected.
- On a heading, k and Enter first select the inversion that they act on, and "Explained stations" counts as the heading below it. With no inversions, k says that there are none.
- Saving the form, even unchanged, selects the next open inversion below, in the list as it stood before. If there's none, the selection stays with the contact.
- After Enter, the contact is in view on the Stations page, and the list of stations has the focus.

### Fitting the screen
- From 50 by 12 up, the words NOT SAVED and the line that I'm typing on stay in view. While a form or a question is open, the warning is one line, which leaves out the reason if there's no room. A spare's name may be cut short there, or on a crowded page if it's over 90 letters long.
- A summary of up to 36 letters has its room before the tabs. A longer one is cut short along with them.
- In the list of stations, a name that's up to 20 columns wide is whole, and its position is beside it only if that fits whole. The selected station's position is always below the list.
- The Stations page shows each classified contact's kind, and as much of the selected one's note as fits. An explained inversion keeps its INVERSION mark.
- On the Inversions page, the later rows of a long line start four columns in. An inversion that's taller than the whole list is cut short there, and is whole in `--report`.
- A question that's too tall scrolls by the page keys or the wheel.
- A line break in a name or a note is kept, and the map has it. On the screen and in the report it's a mark, and never starts a new line.

### The file
- A new file is made at the first change, and one that's been removed is made again at the next. One that another program has changed is never overwritten.
- A file that's damaged, breaks a rule, has an unknown field or kind, or has a null kind or note is refused and left alone, with exit code 1. A saved file leaves out an unclassified kind and an empty note.
- `--report` and `--geojson` change no file, and exit with 1 if it's missing. Giving both is a usage error, with exit code 2.

### Spares
- A change that can't be saved goes into the spare before it's shown. `unsaved-surveys` is made when it's first needed, but a missing home folder isn't.
- A run has one spare at a time, named as the survey's file with six random hexadecimal digits, in lower case, and `.json` after it. If it's removed, the next try makes it again. If something else changes it, it's left alone and the run starts another.
- If a spare that's no longer needed can't be removed, that's tried again after the next save and on quitting.
- On starting, every file with such a name counts as a spare, whatever it holds, and even if the survey's own file is missing. A folder doesn't count, and a file whose time can't be read counts as the oldest. If `unsaved-surveys` can't be read, there's no warning.
- That warning is on every page, and saving a form as it was counts as the change that ends it. A form or a question may cover it, and its name may be cut short if it's wider than the screen or a very long notice crowds the page.
