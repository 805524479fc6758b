# listing

A Stet package that answers listing calls in a buffer that the caller supplies.
