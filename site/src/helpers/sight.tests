// Helpers that read the cow's drawing as a browser would paint it. A class says what a shape is,
// such as a hoof, but never whose it is or where.
import test_tabs { BrowserTab, css }

// A point of the lane's picture, with x to the right and y down.
pub data Spot { x: F64, y: F64 }

pub fn Spot.distance(self, other: Spot) -> F64 { (@x - other.x).hypot(@y - other.y) }

// It's inside an outline if a line from it to the right crosses that an odd number of times.
pub fn Spot.is_inside(self, outline: [Spot]) -> Bool {
  var crossings = 0
  for i, from in outline {
    to = outline[(i + 1) % outline.size]
    if (from.y > @y) == (to.y > @y) { continue }
    if from.x + (to.x - from.x) * (@y - from.y) / (to.y - from.y) > @x { crossings += 1 }
  }

  crossings % 2 == 1
}

// `layer` counts up in the order of painting, and `frame` has the transforms of the groups round
// it.
pub data Shape { kind: Text, selector: Text, layer: Int, frame: Text }

// The cow's shapes of these kinds, from the first painted to the last.
pub fn survey(tab: BrowserTab, kinds: [Text]) -> List<Shape> {
  var found = List<Shape>()
  survey_group(tab, kinds, ".cow", "", edit found)
  found
}

fn survey_group(tab: BrowserTab, kinds: [Text], group: Str, outer: Str, edit found: List<Shape>) {
  frame = "{outer} {read(tab, group, "transform")}"
  wanted = kinds.map(kind => ".{kind}").join(", ")
  for i in 1..=tab.count(css("{group} > *")) {
    selector = "{group} > :nth-child({i})"
    kind = read(tab, selector, "class")
    if kinds.has(kind) {
      found.push(Shape { kind, selector, layer: found.size, frame })
    } else if tab.count(css("{selector} :is({wanted})")) > 0 {
      survey_group(tab, kinds, selector, frame, edit found)
    }
  }
}

pub fn read(tab: BrowserTab, selector: Str, attribute: Str) -> Text {
  tab.attribute(css(selector), attribute) else ""
}

// Where a point of this shape is now.
pub fn Shape.spot(self, tab: BrowserTab, x: F64 = 0.0, y: F64 = 0.0) -> Spot {
  transformed(@transforms(tab), Spot { x, y })
}

// The middle of each curve of a shape that's made of quadratic curves, and its end.
pub fn Shape.outline(self, tab: BrowserTab) -> List<Spot> {
  (path, transforms) = (numbers(read(tab, @selector, "d")), @transforms(tab))
  var spots = List<Spot>()
  for at in 0..path.size - 2 by 4 {
    [x0, y0, x1, y1, x2, y2] = path[at..at + 6] else panic("a curve has three points")
    spots.push(Spot { x: (x0 + 2.0 * x1 + x2) / 4.0, y: (y0 + 2.0 * y1 + y2) / 4.0 })
    spots.push(Spot { x: x2, y: y2 })
  }

  spots.map(spot => transformed(transforms, spot))
}

// The length of one of this shape's centimetres in the picture.
pub fn Shape.scale(self) -> F64 {
  transformed(@frame, Spot { x: 1.0, y: 0.0 })
    .distance(transformed(@frame, Spot { x: 0.0, y: 0.0 }))
}

fn Shape.transforms(self, tab: BrowserTab) -> Text {
  "{@frame} {read(tab, @selector, "transform")}"
}

fn numbers(text: Str) -> List<F64> { text.words().list().filter_map(word => word.to_float()) }

fn transformed(transforms: Str, start: Spot) -> Spot {
  var spot = start
  for step in reverse transforms.split(')').list() {
    (name, some(arguments)) = step.trim().cut('(') else continue
    spot = match (name, numbers(arguments)) {
      ("translate", [dx, dy]) => Spot { x: spot.x + dx, y: spot.y + dy }
      ("scale", [across, down]) => Spot { x: spot.x * across, y: spot.y * down }
      ("rotate", [degrees]) => {
        (sin, cos) = (degrees.to_radians().sin(), degrees.to_radians().cos())
        Spot { x: spot.x * cos - spot.y * sin, y: spot.x * sin + spot.y * cos }
      }
      else => panic("can't read the transform {step}")
    }
  }

  spot
}

test "transforms are applied from the innermost to the outermost" {
  spot = transformed(" scale(-2 2) translate(10 1)  rotate(90)", Spot { x: 3.0, y: 0.0 })
  expect spot.distance(Spot { x: -20.0, y: 8.0 }) < 0.001
}
