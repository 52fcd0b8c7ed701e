expect grid_links(3, 2) == [(0, 1), (0, 3), (1, 2), (1, 4), (2, 5), (3, 4), (4, 5)]
expect grid_links(1, 3) == [(0, 1), (1, 2)]
expect grid_links(1, 1).is_empty() and grid_links(0, 5).is_empty()
