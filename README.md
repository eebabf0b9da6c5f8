# racksplit

A library for C++ that splits a weighted graph across racks. SPEC.md says what it does.
