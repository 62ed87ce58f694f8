# stormline

Slides a drawn storm outline along its forecast track, and finds when it would reach and leave each
town and road. SPEC.md describes it, and NOTES.md has its rules.
