# The Keeper Remembers

A handball game for the terminal. SPEC.md describes it.
