import ./geometry { Point }
import ./shapes

// Reads corners that are written as in a file.
pub fn points(text: Str) -> List<Point> { shapes.parse("shape a\nring {text}")[0].rings[0].points }

pub fn point(text: Str) -> Point { points(text)[0] }

// No shape has this many tangles, so all of them are listed.
pub const high_limit = Int.max_value()
