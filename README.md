# caltraps

A Stet package that aims date-handling functions at month ends, leap days and clock changes, and says which kind of boundary breaks them.
