# ordinals
Ordinals in Cantor normal form, for measuring progress in processes that have no numeric bound.
