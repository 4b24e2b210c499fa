// Exact geometry on whole-number points. x grows to the right, and y grows upward.

pub data Point { x: Int, y: Int }

// Points are ordered by x and then by y, so those on one line are in order along it.
pub Point is Ordered

pub Point is Shown {
  fn text(self) -> Text { "{@x} {@y}" }
}
