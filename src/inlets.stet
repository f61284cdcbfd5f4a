// The heights at which the tower draws air for its profile of the gas.

pub type Metres = Decimal(2)
pub type Height = Metres where 0 < it <= 400

pub fn parse_height(text: Str) -> Height? { Height.of(try Metres.read(text)) }

pub data Inlets { heights: List<Height> }
  where 1 <= heights.size <= 12, every i in 1..heights.size { heights[i - 1] < heights[i] }

pub Inlets is Shown {
  fn text(self) -> Text { @heights.map(height => "{height}").join(",") }
}

pub Inlets is FromText {
  misfit = "must be 1 to 12 rising heights, above 0 and up to 400, with two decimals at most"

  fn read(text: Str) -> Inlets? {
    var heights = List<Height>()
    for part in text.split(',') {
      height = try parse_height(part)
      if heights.last() is some(below) and below >= height { return none }
      heights.push(height)
    }

    if 1 <= heights.size <= 12 { Inlets { heights } } else { none }
  }
}
