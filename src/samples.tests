// Shapes for tests to use.
import ./geometry { Point }
import ./polygon { Polygon }

pub fn point(text: Str) -> Point { Point.read(text) else panic("a test's point is mistyped") }

// Reads corners such as "0,0 4,0 0,4".
pub fn outline(text: Str) -> Polygon { Polygon(text.words().map(word => point(word))) }
