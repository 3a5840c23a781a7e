// Narrows a failing list of changes down by delta debugging.

pub module
