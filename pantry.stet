// Keeps each household to a limit on visits in thirty days, across a coalition of food pantries,
// without revealing who the households are.

pub module

must be proved
