// Folds a flat carton design crease by crease, and reports what goes wrong on the way.
