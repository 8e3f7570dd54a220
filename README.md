# Field Contact Logger

A full-screen terminal program for a mapping traverse. At each station you record which rock unit lies on which, picking each unit from a few letters of its code or name. Wherever an older unit lies on a younger one, the station is listed as a candidate fault or overturned bed.

    stet build
    tmp/main survey.json            # opens the survey, or starts one
    tmp/main survey.json --report   # prints its inversions by station

Every change is saved as you make it.

## Keys
Press 1, 2 or 3 for a page, Up and Down for a row, and q to quit. The last line lists the keys that work now. In a form, Enter goes to the next field and then saves, and Esc cancels.

| Page | Keys |
|-|-|
| 1 Stations | n adds a station, e edits it and x removes it. c adds a contact there. Tab moves to its contacts, where f flips one and x removes one. |
| 2 Column | n adds a unit just younger than the selected one, e edits it and x removes it. o makes it one place older, and a capital Y one place younger. |
| 3 Inversions | Enter goes to the station. |

To try it on a new file, type these, with Enter for each ⏎:

| Type | To |
|-|-|
| `nM⏎Moine Schist⏎` `nOd⏎Durness Limestone⏎` | enter the column, oldest first |
| `1n⏎58.0341⏎-5.0689⏎` | add station 1, by latitude and longitude |
| `cmoi⏎dur⏎` | record the schist on top of the limestone |
| `3` | see that it's an inversion |

## The file
It's JSON, so you can prepare a long legend in an editor while the program isn't running. The column has its oldest unit first, and `stations` may be left out.

    {
      "column": [{"code": "M", "name": "Moine Schist"}, {"code": "Od", "name": "Durness Limestone"}],
      "stations": [
        {"name": "1", "latitude": 58.0341, "longitude": -5.0689, "contacts": [{"upper": "M", "lower": "Od"}]}
      ]
    }

## What's proved
The proofs cover every survey and every input, for calls that return. They don't rule out a panic.

**The survey**
- Every contact names two different units that are in the column. That holds for a survey that was read from an edited file too.
- No two units share a code, or have codes that differ only in the spaces around them or in how an accent was typed.
- If you type a unit's whole code, that unit is the first match. That another spelling of it, such as one with a space after it, counts as that code is only tested.

**What you do**
- Moving a unit swaps it with its neighbor, and the selection follows it. No other unit moves, and no station, contact, code or name changes.
- Removing a unit is refused exactly when a contact uses it, and then the survey is unchanged. Otherwise the other units keep their order.
- Picking two different units adds that contact at the selected station, with the first on top. Flipping reverses the selected contact. Either gives a warning exactly when the contact is then an inversion.
- Adding, editing or removing a unit, a station or a contact changes that and nothing else. An edited station keeps its contacts, and a removed one takes them with it. A form that's refused leaves the survey as it was. That e opens the selected row, and that a form passes on what you typed, is only tested.
- A removal asks about the selected row, and only y carries it out. Only o moves a unit older, only Y moves one younger, and only f flips a contact. That a key does anything at all is only tested.

**What you read**
- The list of inversions has exactly the contacts whose upper unit comes earlier in the column than their lower one, each under its own station and in the order recorded. That covers the words of each line, except for how a position is written.
- The summary counts those inversions and their stations, and says "No inversions" exactly when there are none.
- The screen's list and summary, and the list that `--report` prints, are made from the survey as it is now. Drawing and printing them is only tested.

**What's saved**
- The JSON that's made of any survey is accepted again, with the same units in the same order, and the same stations with the same contacts.
- After every key, either the survey as it stands has been saved without an error, or NOT SAVED is set for the screen. Only a save writes to the disk. That a save puts the survey's JSON in the file, and that the file survives a crash, is only tested. If another program replaces or removes the file after your last change, there's no warning.

## What's only tested
- The screens and keys, including what a form starts with, which row is highlighted, the words of questions and notices, the INVERSION mark beside a contact, that an answer pressed twice changes nothing more, and that NOT SAVED is drawn. Generated days of work at the keyboard are compared with a plain notebook after every step.
- Which spellings are read as the same code, and that only a code with nothing visible in it is refused as blank.
- Reading and writing a position.
- Finding a unit by its name or by part of its code, and the order of those matches.
- What's read from a file that was edited by hand, and why one is refused.
- The file on the disk, including a kill, a power cut, a full disk and two copies of the program on one file, and the exit codes.
- The built program on 500 units, 10,000 stations and 30,000 contacts.

## What's checked at run time
- That a selected row exists.
- That a code is in its one spelling, as it's made. The proof that no two codes look alike rests on this.
