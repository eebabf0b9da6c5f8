// Splits a weighted graph across racks, so that less traffic crosses between them.
