// Why grids can't be matched or filled. A smaller window may help with any of these.
import ./geometry { Point }

pub type Problem =
  | window_too_large  // The window is wider or taller than the grid that needs matches.
  | no_source  // The source grid has no window that's free of holes and forbidden cells.
  | no_source_elsewhere(Point)  // Every source is too close to the window with this corner.

Problem is Shown {
  fn text(self) -> Text {
    match self {
      :window_too_large => "the window is wider or taller than the grid"
      :no_source => "there's no whole window that's free of holes and forbidden cells"
      :no_source_elsewhere(corner) =>
        "no source is min_shift or more from the window at ({corner.x}, {corner.y})"
    }
  }
}
