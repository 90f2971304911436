// The weather as a bulletin reports it.

// The highest visibility that METAR can give.
pub const ten_km_or_more = 9999

pub type Knots = Int where 0 <= it <= 999
pub type Bearing = Int where 10 <= it <= 360 and it % 10 == 0
pub type Metres = Int where 0 <= it <= 9999
pub type HundredsOfFeet = Int where 0 <= it <= 999
pub type LayerCount = Int where 1 <= it <= 6, "must be from 1 to 6"

// A calm or variable wind has no direction.
pub data Wind { direction: Bearing?, knots: Knots, gust: Knots? = none }

// From the least cover to the most.
pub table Cover | code: Str | is_ceiling: Bool {
  few           | "FEW"     | false
  scattered     | "SCT"     | false
  broken        | "BKN"     | true
  overcast      | "OVC"     | true
}

pub data Layer { cover: Cover, base: HundredsOfFeet }

// A clear sky has no layers.
pub data Sky { layers: List<Layer> }

// A value that's none is missing.
pub data Weather { wind: Wind? = none, visibility: Metres? = none, sky: Sky? = none }

// The base of the lowest layer that covers more than half of the sky.
pub fn Sky.ceiling(self) -> HundredsOfFeet? {
  claim if result is some(base) {
    any layer in @layers { layer.cover is :broken | :overcast and layer.base == base }
  }

  claim every layer in @layers {
    if layer.cover is :broken | :overcast { result is some(base) and base <= layer.base }
  }

  @layers.filter(layer => layer.cover.is_ceiling).map(layer => layer.base).min()
}
