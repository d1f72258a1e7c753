# foc

The current loop of a field-oriented motor drive, in fixed point, as a library for C. SPEC.md says what it has to do.
