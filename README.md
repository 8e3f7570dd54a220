# Field Contact Logger

A full-screen terminal program for a mapping traverse. At each station you record which rock unit lies on which, picking each unit from a few letters of its code or name. Wherever an older unit lies on a younger one, the station is listed as a candidate fault or overturned bed.

    stet build
    tmp/main survey.json            # opens the survey, or starts one
    tmp/main survey.json --report   # prints its inversions by station

Every change is saved as you make it.

## Keys
Press 1, 2 or 3 for a page, Up and Down for a row, and q to quit. The last line lists the keys that work now. In a form, Enter goes to the next field and then saves, and Esc cancels.

| Page | Keys |
|-|-|
| 1 Stations | n adds a station, e edits it and x removes it. c adds a contact there. Tab moves to its contacts, where f flips one and x removes one. |
| 2 Column | n adds a unit just younger than the selected one, e edits it and x removes it. o makes it one place older, and y one place younger. |
| 3 Inversions | Enter goes to the station. |

To try it on a new file, type these, with Enter for each ⏎:

| Type | To |
|-|-|
| `nM⏎Moine Schist⏎` `nOd⏎Durness Limestone⏎` | enter the column, oldest first |
| `1n⏎58.0341⏎-5.0689⏎` | add station 1, by latitude and longitude |
| `cmoi⏎dur⏎` | record the schist on top of the limestone |
| `3` | see that it's an inversion |

## The file
It's JSON, so you can prepare a long legend in an editor while the program isn't running. The column has its oldest unit first, and `stations` may be left out.

    {
      "column": [{"code": "M", "name": "Moine Schist"}, {"code": "Od", "name": "Durness Limestone"}],
      "stations": [
        {"name": "1", "latitude": 58.0341, "longitude": -5.0689, "contacts": [{"upper": "M", "lower": "Od"}]}
      ]
    }

## What's proved
- Every contact names two different units that are in the column, and no two units share a code. That holds for a survey that was read from an edited file too.
- The list of inversions has exactly the contacts whose upper unit comes earlier in the column than their lower one, each under its own station, and no station twice.
- Removing a unit is refused exactly when a contact uses it, and then nothing changes.
- Moving a unit in the column changes no station, no contact, and no unit's code or name.
- If you type a unit's exact code, that unit is the first match.

## What's only tested
- The screens and keys, including that they act on the selected row and show the current list, and the wording of the report.
- The order of the other matches.
- Saving and loading, including a kill, a power cut, a full disk and two copies of the program on one file.
- The built program on 500 units, 10,000 stations and 30,000 contacts.

That a selected row exists is checked at run time.
