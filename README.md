# carton

A library for Rust that folds a flat carton design crease by crease, and reports collisions, missed glue tabs and flaps closed in the wrong order.
