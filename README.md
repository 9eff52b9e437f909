# recordsort
A Stet package that sorts length-prefixed records inside their own packed buffer.
