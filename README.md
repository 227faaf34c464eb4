# overlaps
Settles competing labeled spans over one sequence, by a table that says which kinds win, nest, merge or get trimmed.
