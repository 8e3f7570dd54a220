# Field Contact Logger

A full-screen terminal program for a mapping traverse. At each station you record which rock unit lies on which, picking each unit from a few letters of its code or name. Wherever an older unit lies on a younger one, the station is listed as a candidate fault or overturned bed. Once you've said what a contact is, the finds that you can't yet explain come first.

    stet build
    tmp/main survey.json             # opens the survey, or starts one
    tmp/main survey.json --report    # prints its inversions by station
    tmp/main survey.json --geojson   # prints every contact, for a mapping program

Every change is saved as you make it. The screen has to be at least 50 columns by 12 rows.

## Keys
Press 1, 2 or 3 for a page, Up and Down for a row, and q to quit. The last line lists the keys that work now. In a form, Enter goes to the next field and then saves, and Esc cancels.

| Page | Keys |
|-|-|
| 1 Stations | n adds a station, e edits it and x removes it. c adds a contact there, and k gives the selected contact a kind and a note. Tab moves to its contacts, where f flips one and x removes one. |
| 2 Column | n adds a unit just younger than the selected one, e edits it and x removes it. o makes it one place older, and a capital Y one place younger. m merges it into another unit. |
| 3 Inversions | Enter goes to the station. k gives the inversion a kind and a note, and then selects the next open one. |

To pick a unit, type a few letters or use Up and Down, and then press Enter. Enter alone picks nothing. To choose a kind, type any start of its name, such as `f` or `fault`, or use Up and Down. A word that's no kind can't be saved.

A removal or a merge asks first. Type `yes` or `no`, or any start of either, and then press Enter. Esc cancels too.

To try it on a new file, type these, with Enter for each ⏎:

| Type | To |
|-|-|
| `nM⏎Moine Schist⏎` `nOd⏎Durness Limestone⏎` | enter the column, oldest first |
| `1n⏎58.0341⏎-5.0689⏎` | add station 1, by latitude and longitude |
| `cmoi⏎dur⏎` | record the schist on top of the limestone |
| `3` | see that it's an inversion |
| Down, `kfault⏎Moine Thrust⏎` | explain it as a fault |

## Open and explained
A contact's kind is unclassified, depositional, fault, intrusive or overturned. An inversion is explained if it's one of the last three. Otherwise it's open, since a depositional one may mean that the column is wrong. Stations with an open inversion are listed first, and the rest follow under "Explained stations".

## Merging two units
If a field code turns out to be a unit that's already in the column, select it, press m and pick the unit to keep. Every contact that named the field code then names that unit instead, with its kind and note, and the field code leaves the column. There's no undo.

Two units can't be merged while a contact has one of them on top of the other, since that would leave a unit lying on itself. The picker says so, and names the first such station. Remove that contact, and then merge.

## The map
`--geojson` prints a FeatureCollection with a Point for every contact, and one for each station that has none, in the order recorded. Each has the properties `station`, `upper`, `upper_name`, `lower`, `lower_name`, `kind`, `note` and `status`, which is "open", "explained" or, if it's no inversion, "normal". For a station with no contacts, all but `station` are null.

## The file
It's JSON, so you can prepare a long legend in an editor while the program isn't running. The column has its oldest unit first, and `stations` may be left out. A contact may also have a `kind` and a `note`.

    {
      "column": [{"code": "M", "name": "Moine Schist"}, {"code": "Od", "name": "Durness Limestone"}],
      "stations": [
        {"name": "1", "latitude": 58.0341, "longitude": -5.0689, "contacts": [{"upper": "M", "lower": "Od"}]}
      ]
    }

## If a save fails
If the disk is full, say, or another program has changed the file, the screen says NOT SAVED and you can go on working. The whole survey is then kept in a spare, such as `~/unsaved-surveys/survey.json.3f9a1c.json`. The warning names it, or says that there's no up-to-date spare. Both are tried again every two seconds, and once your own file is saved the spare is removed.

If you quit before then, the program prints the spare's path, or the survey itself if there's no up-to-date spare, and exits with 1. A spare is an ordinary survey file, so you can open it, report on it or copy it over your own.

If another program replaces or removes the file after your last change, there's no warning.

## What's proved
The proofs cover every survey and every input, for calls that return. They don't rule out a panic.

**The survey**
- Every contact names two different units that are in the column. That holds for a survey that was read from an edited file too.
- No two units share a code, or have codes that differ only in the spaces around them or in how an accent was typed.
- If you type a unit's whole code, that unit is the first match. That another spelling of it, such as one with a space after it, counts as that code is only tested.

**What you do**
- Moving a unit swaps it with its neighbor, and the selection follows it. No other unit moves, and no station, contact, code or name changes.
- Removing a unit is refused exactly when a contact uses it, and then the survey is unchanged. Otherwise the other units keep their order.
- m opens the picker for the selected unit, or is refused if the column has no other. Picking a unit there changes nothing in the survey, and asks about merging into that unit. It's refused, and the picker stays open, exactly when no match is highlighted, it's the same unit, or a contact is between the two.
- A merge's question is answered as a removal's is, below, and the merge is of the two units that it was asked about. Each contact that named the merged unit then names the kept one on the same side, with the same station, place, kind and note. No other contact changes, and none is lost. The merged unit leaves the column, and its code is free. The other units keep their codes, names and order, and the kept one is selected. The question's words, and its count of contacts, are only tested.
- While the picker's text has nothing visible in it, Enter picks nothing until you've moved to a row. That only Up or Down makes that first move, and that erasing the text undoes it, is only tested.
- Picking two different units adds that contact at the selected station, with the first on top. It starts unclassified, with no note. Flipping reverses the selected contact, and keeps its kind and note. Either gives a warning exactly when the contact is then an inversion.
- Adding, editing or removing a unit, a station or a contact changes that and nothing else. An edited station keeps its contacts, and a removed one takes them with it. A form that's refused leaves the survey as it was. That e opens the selected row, and that a form passes on what you typed, is only tested.
- On the Stations page, the form for a kind and a note is opened for the selected contact, with that contact's own, or is refused if there's none. Saving it gives the marked kind and the note, less the spaces around it, to the contact that it was opened for, and changes nothing else in the survey. No other action changes a kind or a note. What's selected afterwards on the Inversions page, and that the form passes on what you typed, are only tested.
- A word on the kind marks a kind exactly when it's a start of that kind's name, in either case. With no word, the mark is on the kind that the form started with or that you last moved to. While no kind is marked, saving is refused, the form stays open and the survey is unchanged. A move up or down drops the word, and goes on from the kind that was last marked. Which keys move, and how your keys make the word, including spaces, Backspace and one first letter replacing another, are only tested.
- The selected unit, station and contact are always in their lists, unless the list is empty. So is the selected row of the Inversions page whenever that's drawn, and k and Enter there act on that row. That it's the same row as before, or else the last, is only tested.
- A removal asks about the selected row, and starts with no answer. Only Enter on a start of "yes", in either case, carries it out, and it removes what the question named. On a start of "no", Enter closes the question and changes nothing else. On any other word, or none, it's refused, and the question and the survey stay as they were. How your keys make the answer, that Esc cancels, and that no key reaches the page behind the question, are only tested.
- Only o moves a unit older, only Y moves one younger, and only f flips a contact. That a key does anything at all is only tested.

**What you read**
- The list of inversions has exactly the contacts whose upper unit comes earlier in the column than their lower one, each once and under its own station, whatever its kind. Stations with an open inversion come first, and each part is in the order recorded. That covers the words of each line, with its kind and note, except for how a position is written.
- The summary counts those inversions and their stations, and the open ones if any is explained, and says "No inversions" exactly when there are none.
- The screen's list and summary, and the list that `--report` prints, are made from the survey as it is now. Drawing and printing them is only tested.
- The map's features are one for each contact and one for each station that has none, in the order recorded. Each has its own station's name, longitude and latitude, its own units, kind and note, and the status that the report goes by. Making it changes no file. How a coordinate is written, and turning the features into JSON, are only tested.

**What's saved**
- The JSON that's made of any survey is accepted again, with the same units in the same order, and the same stations with the same contacts, kinds and notes.
- After every key, either the survey as it stands has been saved without an error, or NOT SAVED is set for the screen. That names a spare only if the survey as it stands has been saved there without an error. That a spare is tried at all is only tested.
- Nothing changes the disk but saving the survey, saving the spare and removing the spare. The spare is removed only when the survey as it stands has been saved in its own file. That a save puts the survey's JSON in the file, and that the file survives a crash, is only tested.

## What's only tested
- The screens and keys, including what a form starts with, which row is highlighted, the words of questions and notices, the INVERSION mark, kind and note beside a contact, that an answer pressed twice changes nothing more, that NOT SAVED and the line that you type on stay in view, that a listed name or position is whole, and how a long inversion wraps. Generated days of work at the keyboard are compared with a plain notebook, along with their report and their map, after every step.
- That no order of keys stops the program.
- Which spellings are read as the same code, and that only a code with nothing visible in it is refused as blank.
- Reading and writing a position.
- Finding a unit by its name or by part of its code, and the order of those matches.
- What's read from a file that was edited by hand, and why one is refused. That an unclassified kind and an empty note are left out of a file.
- The file on the disk, including a kill, a power cut, a full disk and two copies of the program on one file, and the exit codes.
- Which file is this run's spare, that no other is overwritten or removed, and what's printed on quitting.
- The built program on 500 units, 10,000 stations and 30,000 contacts.

## What's checked at run time
- That what a form or a question was opened for still exists.
- That the two units of a merge are different and have no contact between them, once more just before it changes anything. The proof that every contact names two different units rests on this.
- That no file is touched outside your survey and `unsaved-surveys`.
- That a code is in its one spelling, as it's made. The proof that no two codes look alike rests on this.
