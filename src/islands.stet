// Keeps two-way traffic to the right of islands.
