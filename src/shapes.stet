// Shapes and rings as they're written in a file, whatever its format.
import ./geometry { Point }

pub type Role = shell | hole

pub type Unit = line | feature | polygon

// Where a shape or a ring is in its file. The number is counted from 1.
pub data Origin { unit: Unit, number: Size }

pub Origin is Shown {
  fn text(self) -> Text { "{@unit.name} {@number}" }
}

pub data Ring {
  origin: Origin,
  label: Role?,  // what the file says that it is
  points: List<Point>,
} where points.size > 0

pub data Shape { name: Text, origin: Origin, rings: List<Ring> }
