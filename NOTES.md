# Notes

## Open questions about the spec
- **How do two laptops know that they mean the same building?** The spec doesn't say. The team agrees on an ID for each building, such as a parcel number. Two IDs are never joined by guessing from an address or a position.
- **Does "use" mean what a building is for, or whether it may be used?** It's taken as what it's for. The form doesn't declare a building safe.
- **Which scales?** None is given, so README.md lists the ones chosen for damage, access and use.
- **Who is a coordinator?** Anyone at a laptop may settle a conflict, and their name is kept with the decision. There are no accounts.
- **What needs a revisit?** A building that has an unsettled conflict, or lacks its damage, access, use or location.

## Rules that must always hold
1. Importing the same files in any order, or twice, gives the same records.
2. Two independent, differing damage ratings both stay visible until someone settles them, on the screen and in the exports.
3. A wrong laptop clock never decides a conflict.
4. I'm only asked about facts that really conflict. An update, a matching answer or a blank that someone else filled in is taken quietly.
5. What I enter replaces only what my laptop had already shown for that field of that building.
6. Once the form shows an entry, it's on the disk, and no import, crash or second window loses it.
7. A damaged file is refused whole, and changes nothing.
