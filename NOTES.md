# Notes

## Open questions about the spec
- **What is a position?** The spec names no coordinate system. The program takes latitude and longitude in decimal degrees, so it has no place for a grid reference.
- **Fault or overturned bed?** One contact can't tell them apart, and nor can it show an intrusion. So every inversion is listed under the one heading, for the geologist to judge.

## Rules that must always hold
1. Every contact that I record names two units that are in the column, and the two are different.
2. A contact is reported as an inversion exactly when its upper unit comes earlier in the column than its lower one, and it's listed under its own station.
3. I can't remove a unit from the column while any contact still uses it.
4. Reordering the column recomputes every inversion, and no contact is lost or changed.
5. A code means one unit, and if I type a unit's whole code, that unit is the first match.
6. What I've recorded is still there after the battery dies, or else the screen told me that it wasn't saved.
