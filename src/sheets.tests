// Reads an SVG sheet back, for the tests of both pictures.
import ./geometry { Point, point }

pub fn attribute(element: Str, name: Str) -> Str {
  (element.cut_text(" {name}=\"").1 else panic("{name} is missing")).cut('"').0
}

pub fn read_number(text: Str) -> F64 { text.to_float() else panic("{text} isn't a number") }

pub fn read_points(text: Str) -> List<Point> {
  text.words().map(word => {
    (x, some(y)) = word.cut(',') else panic("{word} isn't a point")
    point(read_number(x), read_number(y))
  })
}
