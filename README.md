# patchmatch
Finds a similar patch elsewhere for every small window of a grid, and uses those matches to fill
holes with the grid's own values.
