# Field Contact Logger

A full-screen terminal program for a mapping traverse. At each station you record which rock unit lies on which, picking each unit from a few letters of its code or name. Wherever an older unit lies on a younger one, the station is listed as a candidate fault or overturned bed. Once you've said what a contact is, the finds that you can't yet explain come first.

    stet build
    tmp/main survey.json             # opens the survey, or starts one
    tmp/main survey.json --report    # prints its inversions by station
    tmp/main survey.json --geojson   # prints every contact, for a mapping program

Every change is saved as you make it. The screen has to be at least 50 columns by 12 rows.

## Keys
Press 1, 2 or 3 for a page, Up and Down for a row, and q to quit. The last line lists the keys that work now. In a form, Enter goes to the next field and then saves, and Esc cancels.

| Page | Keys |
|-|-|
| 1 Stations | n adds a station, e edits it and x removes it. c adds a contact there, and k gives the selected contact a kind and a note. Tab moves to its contacts, where f flips one and x removes one. |
| 2 Column | n adds a unit just younger than the selected one, e edits it and x removes it. o makes it one place older, and a capital Y one place younger. m merges it into another unit. |
| 3 Inversions | Enter selects the contact at its station. k gives the inversion a kind and a note, and then selects the next open one. On a station's heading, both act on its first open inversion, or on its first if none is open. |

To pick a unit, type a few letters or use Up and Down, and then press Enter. Enter alone picks nothing. The matches are in these groups, with the closest first in each:

1. the unit with that whole code, and then that code in another case
2. units whose whole name is what you typed
3. those whose code or name starts with it
4. those whose name has it, unbroken, right after a character that's no letter or digit
5. the rest.

The last four ignore case, accents and extra spaces. When several units fit alike, you have to look at the list.

To choose a kind, type any start of its name, such as `f` or `fault`, or use Up and Down. A word that's no kind can't be saved.

A removal or a merge asks first. Type `yes` or `no`, or any start of either, and then press Enter. Esc cancels too.

To try it on a new file, type these, with Enter for each ⏎:

| Type | To |
|-|-|
| `nM⏎Moine Schist⏎` `nOd⏎Durness Limestone⏎` | enter the column, oldest first |
| `1n⏎58.0341⏎-5.0689⏎` | add station 1, by latitude and longitude |
| `cmoi⏎dur⏎` | record the schist on top of the limestone |
| `3` | see that it's an inversion |
| Down, `kfault⏎Moine Thrust⏎` | explain it as a fault |

## Open and explained
A contact's kind is unclassified, depositional, fault, intrusive or overturned. An inversion is explained if it's one of the last three. Otherwise it's open, since a depositional one may mean that the column is wrong. Stations with an open inversion are listed first, and the rest follow under "Explained stations".

## Merging two units
If a field code turns out to be a unit that's already in the column, select it, press m and pick the unit to keep. Every contact that named the field code then names that unit instead, with its kind and note, and the field code leaves the column. There's no undo.

Two units can't be merged while a contact has one of them on top of the other, since that would leave a unit lying on itself. The picker says so, and names the first such station. Remove that contact, and then merge.

## The map
`--geojson` prints a FeatureCollection with a Point for every contact, and one for each station that has none, in the order recorded. Each has the properties `station`, `upper`, `upper_name`, `lower`, `lower_name`, `kind`, `note` and `status`, which is "open", "explained" or, if it's no inversion, "normal". For a station with no contacts, all but `station` are null.

## The file
It's JSON, so you can prepare a long legend in an editor while the program isn't running. The column has its oldest unit first, and `stations` may be left out. A contact may also have a `kind` and a `note`.

    {
      "column": [{"code": "M", "name": "Moine Schist"}, {"code": "Od", "name": "Durness Limestone"}],
      "stations": [
        {"name": "1", "latitude": 58.0341, "longitude": -5.0689, "contacts": [{"upper": "M", "lower": "Od"}]}
      ]
    }

## If a save fails
If the disk is full, say, or another program has changed the file, the screen says NOT SAVED and you can go on working. The whole survey is then kept in a spare, such as `~/unsaved-surveys/survey.json.3f9a1c.json`. The warning names it, or says that there's no up-to-date spare. Both are tried again every two seconds, and once your own file is saved the spare is removed.

If you quit before then, the program prints the spare's path, or the survey itself if there's no up-to-date spare, and exits with 1. A spare is an ordinary survey file, so you can open it, report on it or copy it over your own.

If there are spares of your survey when the program starts, it warns that an earlier run may have left unsaved work. It names the one that was changed last, and says how many there are. The warning goes at your first change, but it returns at every start until you remove them from `~/unsaved-surveys`. Spares are matched by name alone, so one may belong to a survey of the same name in another folder.

If another program replaces or removes the file after your last change, there's no warning.

## What's proved
The proofs cover every survey and every input. They don't rule out the program stopping with an error.

They cover what each action does, but not the keyboard and the screen around it. So in every rule below, it's only tested that a key starts the right action, that an open form stays with its row and passes on what you typed, that the highlight is drawn on the selected row, and that a question or a notice has the right words and numbers.

**The survey**
- Every contact names two different units that are in the column, even in a survey that was read from an edited file.
- No two units share a code, or have codes that differ only in the spaces around them or in how an accent was typed.

**Picking a unit**
- If you type a unit's whole code, spelled as it is in the column, that unit is the first match.
- So it is if you type its whole name, and no other unit's code or name reads the same. That leaves out a name that's blank or only an accent, and which texts read the same is only tested.
- With nothing typed, Enter picks nothing until you've moved to a row.

**Recording and editing**
- Picking two different units adds that contact at the selected station, with the first on top. It starts unclassified, with no note.
- Only f flips a contact. It flips the selected one, which keeps its kind and note.
- Adding or flipping a contact warns you exactly when it's then an inversion.
- Only o moves a unit older, and only Y moves one younger. It swaps places with its neighbor and stays selected. Nothing else in the survey changes.
- Adding, editing or removing a unit, a station or a contact changes that and nothing else. An edited station keeps its contacts, and a removed one takes them with it.
- A form that's refused leaves the survey as it was.
- The selected row of each page is always in its list, unless the list is empty.
- On an inversion, k and Enter lead to that very contact, and Enter selects it at its station. From a heading they lead to that station's first open inversion, or else its first, and "Explained stations" counts as the heading below it.
- On the Inversions page, k always opens the form, or warns you if there are no inversions.

**Kinds and notes**
- The form is for the selected contact or inversion, and starts with its kind and note.
- The word in the Kind field marks a kind exactly when it's a start of that kind's name, in either case. With no word, the mark is on the kind that the form started with or that you last moved to. A move drops the word, and goes on from the kind that was last marked.
- Saving gives that contact the marked kind and the note, without the spaces around it, and changes nothing else in the survey. It's refused while no kind is marked.
- No other action changes a kind or a note.

**Removing and merging**
- A removal asks first, about the selected row. Each question starts with no answer.
- Only Enter on a start of "yes", in either case, carries out a removal or a merge, and only the one that's being asked about. Enter on a start of "no" closes the question, and on anything else leaves it open. Neither changes the survey.
- Removing a unit is refused exactly when a contact uses it, and then the survey is unchanged. Otherwise the other units keep their order.
- A merge is of the selected unit into the one that you pick, and picking changes nothing in the survey. It's refused exactly when the column has no other unit, you've picked none or the same one, or a contact is between the two.
- After a merge, each contact that named the merged unit names the kept one on the same side, with the same station, place, kind and note. No other contact changes, and none is lost.
- The merged unit leaves the column, and its code is free. The other units keep their codes, names and order, and the kept one is selected.

**The inversions and the map**
- The list of inversions has exactly the contacts whose upper unit comes earlier in the column than their lower one, whatever their kinds. Each is listed once, under its own station, with its own units, kind and note. Stations with an open inversion come first, and each part is in the order recorded.
- The summary counts those inversions and their stations, and the open ones if any is explained. It says "No inversions" exactly when there are none.
- The screen's list and summary, and the list that `--report` prints, are made from the survey as it is now.
- The map has one feature for each contact and one for each station that has none, in the order recorded. Each has its own station's name, longitude and latitude, its own units, kind and note, and the status that the report goes by. Making it changes no file.

Writing out a position, printing the report and turning the map into JSON are only tested.

**Saving**
- The JSON that's made of any survey reads back with the same units in the same order, and the same stations with the same contacts, kinds and notes.
- After every key, either your latest change has been saved without an error, or the NOT SAVED warning is on. The warning names a spare only if the whole survey has been saved there without an error.
- Nothing changes the disk but saving the survey, saving the spare and removing the spare. The spare is removed only once all your work has been saved in the survey's own file.
- Looking for earlier runs' spares changes no file.

It's only tested that a save puts that JSON in the file, that the file survives a power cut, and that a spare is tried at all.

## What's only tested
- The screens and keys. That includes what a form for a unit or a station starts with, that Esc cancels, that no key reaches the page behind a question, and that an answer pressed twice changes nothing more. Generated days of work at the keyboard are compared with a plain notebook, along with their report and their map, after every step.
- How your keys make a kind's word or an answer, including spaces, Backspace and one kind's first letter replacing another.
- Which keys move the highlight in a picker or among the kinds, and which row of the Inversions page is selected after a change.
- The INVERSION mark, kind and note beside a contact, that NOT SAVED and the line that you type on stay in view, that a listed name or position is whole, and how a long inversion wraps.
- That no order of keys stops the program.
- Which spellings are read as the same code, and which text counts as blank.
- Reading and writing a position.
- Finding a unit by part of its name or code, and the order of those matches.
- What's read from a file that was edited by hand, and why one is refused. That an unclassified kind and an empty note are left out of a file.
- The file on the disk, including a kill, a power cut, a full disk and two copies of the program on one file, and the exit codes.
- Which file is this run's spare, that no other is overwritten or removed, and what's printed on quitting.
- Which spares are found on starting, and the warning about them.
- The built program on 500 units, 10,000 stations and 30,000 contacts.

## What's checked at run time
- That what a form or a question was opened for still exists.
- That the two units of a merge are different and have no contact between them, once more just before it changes anything. The proof that every contact names two different units rests on this.
- That no file is touched outside your survey and `unsaved-surveys`.
- That a code is in its one spelling, as it's made. The proof that no two codes look alike rests on this.
