# Notes

## Open questions
- **May a product run in only some languages?** The spec says that a price correction closes only when all editions show it, so one on a box that an edition lacks stays open until it's withdrawn.
- **Do the three editions always arrive together?** A round is taken to be the whole leaflet. One that lacks a language is refused, since a forgotten file would otherwise remove every box of that edition.
- **What is a price?** The spec doesn't say, so prices are recognized by how they're written. Anything doubtful, such as the date 12.01, counts as one, which at worst asks for a correction in all three languages.

## Rules that must always hold
1. A correction keeps its number for good, and has exactly one status at a time.
2. A correction is called applied only while the proof shows it, at the place where it was requested. An error that creeps back reopens it.
3. A price correction closes only when the German, French and Italian editions all show it.
4. Any change to an approved box's text removes its approval. Moving the box doesn't.
5. A change that nobody requested stays on the checklist until it's taken back or someone approves it.
6. No round is forgotten. A command that's refused or interrupted leaves the leaflet as it was.
