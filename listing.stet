// Answers listing calls in a buffer that the caller supplies.

pub module
