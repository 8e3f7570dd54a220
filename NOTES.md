# Notes

## Open questions about the spec
- **What is a position?** The spec names no coordinate system. The program takes latitude and longitude in decimal degrees, so it has no place for a grid reference.
- **Fault or overturned bed?** One contact can't tell them apart, and nor can it show an intrusion. So every inversion is listed under the one heading, for the geologist to judge.
- **Which codes look alike?** Spaces, invisible characters and the way that an accent is typed don't make a new code. Letters from different alphabets do, even a Latin A and a Cyrillic А, since a legend may mix alphabets.
- **Where should work go if the file can't keep it?** Work that's NOT SAVED is printed on quitting, and is lost if the terminal is closed instead. A file that's replaced or removed after the last change isn't noticed.
- **Is undo needed, should Enter pick a unit when nothing is typed, and how small a screen has to work?** REVIEWS.md says what happens today, and what could be done instead.

## Rules that must always hold
1. Every contact that I record names two units that are in the column, and the two are different.
2. A contact is reported as an inversion exactly when its upper unit comes earlier in the column than its lower one, and it's listed under its own station.
3. I can't remove a unit from the column while any contact still uses it.
4. Reordering the column recomputes every inversion, and no contact is lost or changed.
5. A code means one unit, however it's spelled, and if I type a unit's whole code, that unit is the first match.
6. What I've recorded is still there after the battery dies, or else the screen told me that it wasn't saved.
7. A contact only ever has units that I chose, by typing or by the arrows.

## Other rules
- A unit needs a code, but not a name. Codes that differ only in case are different units.
- A code, whether it's typed or in a file, loses its invisible characters and the spaces around it. Spaces inside it become one plain space, and an accent is joined to its letter (NFC). It's saved that way, and a file in which two codes then match is refused.
- Searching ignores case, accents and invisible characters, and takes ß as ss and a ligature as its letters. The exact code comes first, then that code in another case, and then the closest of the rest.
- While the picker's text has nothing visible in it, or only an accent, the whole column is listed with no highlight, and Enter picks nothing. The first Up or Down highlights the oldest unit, and erasing the text takes the highlight away. A click, the wheel or a page key can move a highlight, but can't start one.
- The upper unit is still offered as the lower one, and is refused if it's picked. Hiding it would let its code pick some other unit.
- A station may have the same contact twice, since a fault can repeat it. Two stations may share a name or a position.
- A new station's suggested name is the last one's with its number raised, as JS-010 follows JS-009.
- Latitude is from -90 to 90 and longitude from -180 to 180. What's typed is rounded to six places, and a file may have no more than six.
- A name in a file may have a line break. It's kept, but it's shown and printed as a mark, and never starts a new line.
- Stations and their contacts are listed in the order that they were recorded.
- Every removal asks first, and there's no undo. Removing a station removes its contacts.
- The key that closes a question or a form changes nothing if it's pressed again.
- A new file is made at the first change. One that's damaged, breaks a rule or has an unknown field is refused and left alone, with exit code 1.
- If a save fails, the screen says NOT SAVED, work goes on, and the save is tried again every two seconds. If it still fails on quitting, the survey is printed as JSON and the exit code is 1.
- If another program or a second copy has changed the file, it isn't overwritten, and that counts as a failed save. If the file has been removed, the next change makes it again.
