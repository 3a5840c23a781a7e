# minimiser
A Stet package that narrows a failing list of changes down by delta debugging.
