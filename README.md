# Field Contact Logger

This is a full-screen terminal program for a geologist on a mapping traverse. You enter the area's rock units from oldest to youngest, and then record at each station which unit lies on which. A contact that has an older unit on top of a younger one is an *inversion*. The program lists the inversions by station, as candidate faults or overturned beds for the evening's map work.

## A first survey
Build the program at the top of this project, and start it in an empty folder. The terminal has to be at least 50 columns by 12 rows.

    stet build
    mkdir tmp/trial
    cd tmp/trial
    ../main survey.json

Then type these keys, pressing Enter for each ⏎. Every change is saved in survey.json as you make it.

| Type | To |
|-|-|
| `nM⏎Moine Schist⏎` | add the oldest unit, with its code and its name |
| `nOd⏎Durness Limestone⏎` | add a younger unit |
| `1n⏎58.0341⏎-5.0689⏎` | go to the Stations page, and add station 1 by latitude and longitude |
| `cmoi⏎dur⏎` | record the schist on top of the limestone, picking each by a few letters |
| `3` | see that contact on the Inversions page |
| `kfault⏎Moine Thrust⏎` | explain it as a fault, with a note |
| `q` | quit |

Now `../main survey.json --report` prints this:

    Candidate faults or overturned beds: 0 open of 1 inversion at 1 station

    Explained stations

    Station 1 at 58.0341, -5.0689
      M (Moine Schist) over younger Od (Durness Limestone) [explained: fault]; note: Moine Thrust

To carry on with the survey, run `../main survey.json` again.

## Keys
Press 1, 2 or 3 for a page, or use Left and Right. Up and Down select a row, and q quits. The last line lists the keys that work now. In a form, Enter goes to the next field and then saves, and Esc cancels.

| Page | Keys |
|-|-|
| 1 Stations | n adds a station, e edits it, and x removes it along with its contacts. c adds a contact there, and k gives the selected contact a kind and a note. Tab moves to its contacts, where f flips one and x removes one. |
| 2 Column | n adds a unit just younger than the selected one, e edits it, and x removes it if no contact uses it. o makes it one place older, and a capital Y one place younger. m merges it into another unit. |
| 3 Inversions | Enter selects the contact at its station. k gives the inversion a kind and a note, and then selects the next open one. On a station's heading, both act on its first open inversion, or on its first if none is open. |

A removal or a merge asks first, and there's no undo. Type `yes` or `no`, or any start of either, and then press Enter. Esc cancels too.

## Picking a unit
Type a few letters of its code or name, or use Up and Down, and then press Enter. Enter alone picks nothing. The matches are listed in these groups, with the closest first in each:

1. the unit with that whole code, and then that code in another case
2. units whose whole name is what you typed
3. those whose code or name starts with it
4. those whose name has it, unbroken, right after a character that's no letter or digit
5. the rest.

The last four ignore case, accents and extra spaces. When several units fit alike, you have to look at the list.

## Open and explained inversions
A contact's kind is unclassified, depositional, fault, intrusive or overturned. To choose one, type any start of its name, such as `f` or `fault`, or use Up and Down. A word that's no kind can't be saved.

An inversion is *explained* if its kind is one of the last three. Otherwise it's *open*, since a depositional one may mean that the column is wrong. Stations with an open inversion are listed first, and the rest follow under "Explained stations".

## Merging two units
If a field code turns out to be a unit that's already in the column, select it, press m and pick the unit to keep. Every contact that named the field code then names that unit instead, with its kind and note, and the field code leaves the column.

Two units can't be merged while a contact has one of them on top of the other, since that would leave a unit lying on itself. The picker says so, and names the first such station. Remove that contact, and then merge.

## The map
`../main survey.json --geojson` prints the survey for a mapping program. It's a FeatureCollection with a Point for every contact, and one for each station that has none, in the order recorded. Each has the properties `station`, `upper`, `upper_name`, `lower`, `lower_name`, `kind`, `note` and `status`, which is "open", "explained" or, if it's no inversion, "normal". For a station with no contacts, all but `station` are null.

## The file
A survey's file is JSON, so you can prepare a long legend in an editor while the program isn't running. The column has its oldest unit first, and `stations` may be left out. A contact may also have a `kind` and a `note`.

    {
      "column": [{"code": "M", "name": "Moine Schist"}, {"code": "Od", "name": "Durness Limestone"}],
      "stations": [
        {"name": "1", "latitude": 58.0341, "longitude": -5.0689, "contacts": [{"upper": "M", "lower": "Od"}]}
      ]
    }

## If a save fails
If the disk is full, say, or another program has changed the file, the screen says NOT SAVED and you can go on working. The whole survey is then kept in a spare, such as `~/unsaved-surveys/survey.json.3f9a1c.json`. The warning names it, or says that there's no up-to-date spare. Both are tried again every two seconds, and once your own file is saved the spare is removed.

If you quit before then, the program prints the spare's path, or the survey itself if there's no up-to-date spare, and exits with 1. A spare is an ordinary survey file, so you can open it, report on it or copy it over your own.

If there are spares of your survey when the program starts, it warns that an earlier run may have left unsaved work. It names the one that was changed last, and says how many there are. The warning goes at your first change, but it returns at every start until you remove them from `~/unsaved-surveys`. Spares are matched by name alone, so one may belong to a survey of the same name in another folder.

If another program replaces or removes the file after your last change, there's no warning.

## What's proved and what's only tested
**These rules are proved** for every survey and every input. The proofs don't rule out the program stopping with an error.
- Every contact names two different units that are in the column, even if the file was edited by hand. Removing a unit is refused exactly when a contact uses it.
- A contact is listed as an inversion exactly when its upper unit is the older in the column as it is now. It's listed once, under its own station, and the summary counts it. The map has every contact once, with the same status.
- Adding, editing, moving or removing something changes nothing else in the survey, except that a station takes its contacts with it. A form that's refused leaves the survey as it was.
- Only a yes and Enter carries out a removal or a merge, and only the one that's being asked about. A merge loses no contact, kind or note.
- A unit's whole code, spelled as it is in the column, is the first match. So is its whole name, unless that's blank, is only an accent, or reads the same as another unit's code or name.
- On an inversion, k and Enter lead to that very contact.
- The JSON that's made of a survey reads back the same. After every key, either your latest change has been saved without an error, or NOT SAVED is on. A spare is named only if the whole survey was saved there, and is removed only once your own file has all the work.

**These parts are only tested,** even where a rule above depends on them.
- The keys and the screen are only tested. That includes that a key starts the right action, that a form stays with its row and passes on what you typed, that a question has the right words, and that no order of keys stops the program.
- So are finding a unit by part of its code or name, the order of those matches, and which spellings read the same.
- So are reading a position or a file that was edited by hand, printing the report, and writing the map as JSON.
- So is what reaches the disk, including after a kill, a power cut, a full disk or two copies of the program at once.
- So are making a spare, leaving other runs' spares alone, and the warning about them.

The tests compare generated days of work with a plain notebook, and run the built program on 500 units, 10,000 stations and 30,000 contacts.

**A few things are checked as the program runs.** It checks that a code is in its one spelling, that what a form was opened for still exists, and that no file is touched outside your survey and `unsaved-surveys`. Just before a merge, it checks again that the two units are different and never meet, and the first rule above rests on that.
