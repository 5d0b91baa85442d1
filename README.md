# Retention

A library, with a small command, that decides when records and their containers may be destroyed.
SPEC.md describes it, and NOTES.md lists the rules that it has to keep.
