# One set of currency prices

A TCP server that derives cross rates from several desks' currency quotes. SPEC.md has the brief, and NOTES.md has the rules.
