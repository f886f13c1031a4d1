# Sample Run Quality Director

A library for a C instrument program, which chooses the next vial of an overnight water testing run
and says which results can be released. SPEC.md describes it, and NOTES.md has its rules.
