// Finds a similar patch elsewhere for every small window of a grid, by PatchMatch (Barnes and
// others, 2009), and uses those matches to fill holes with the grid's own values.

pub module

import ./geometry
import ./grid

pub type Side = grid.Side

pub type Point = geometry.Point
pub type Rect = geometry.Rect

pub type Grid<T: Owned> = grid.Grid<T>
pub type Mark = grid.Mark
pub type BadShape = grid.BadShape
