// Reads back the figure, which has one element on each line. test/publish.py uses a real parser.
pub fn attribute(element: Str, name: Str) -> Str {
  rest = element.cut_text(" {name}=\"").1 else panic("{element} has no {name}")
  rest.cut('"').0
}

pub fn number(element: Str, name: Str) -> F64 {
  attribute(element, name).to_float() else panic("{name} isn't a number")
}

// What's inside each group whose class begins so.
pub fn groups(figure: Str, class: Str) -> List<Text> {
  figure.split_text("<g class=\"{class}").list()[1..].map(rest => copy rest.cut_text("</g>").0)
}

pub fn elements(markup: Str, tag: Str) -> List<Text> {
  markup.split_text("<{tag} ")
    .list()[1..]
    .map(rest => " {rest.cut_text("</{tag}>").0.cut_text("/>").0}")
}

// What each text says, still escaped.
pub fn texts(markup: Str) -> List<Text> {
  elements(markup, "text").map(element => copy element.cut('>').1 else panic("the tag is open"))
}

pub fn points_of(line: Str) -> List<(F64, F64)> {
  attribute(line, "points").words().map(pair => {
    [some(x), some(y)] = pair.split(',').map(part => part.to_float()) else panic("not a point")
    (x, y)
  })
}
