import ./groups
import ./helpers { weather_of }
import ./weather { Cover }

fn shortened(given: Str, most: LayerCount, ceiling_feet: [Int]) -> Text {
  sky = weather_of(given).sky else panic("the test gives a sky")
  watched = ceiling_feet.map(value => Limit { measure: :ceiling_feet, value })
  groups.encode_part(:sky(shorten(sky, most, watched)))
}

test "a sky that's short enough is left alone" {
  given = each("NCD", "OVC002", "FEW004 OVC004 SCT004")
  expect shortened(given, each(3, 6), [500]) == given
}

test "at one height more cover is kept, and then the first, in the order given" {
  (most, kept): (LayerCount, Str) =
    each((1, "OVC020"), (2, "SCT020 OVC020"), (3, "FEW020 SCT020 OVC020"))

  expect shortened("FEW020 SCT020 FEW020 OVC020", most, []) == kept
}

test "a ceiling takes the last place only if a limit would be hidden without it" {
  (most, limits, kept): (LayerCount, List<Int>, Str) = each(
    (3, [], "FEW001 FEW002 SCT003"),
    (3, [400], "FEW001 FEW002 SCT003"),
    (3, [200, 401], "FEW001 FEW002 OVC004"),
    (1, [1000], "OVC004"),
    (4, [1000], "FEW001 FEW002 SCT003 OVC004"),
  )

  expect shortened("FEW001 FEW002 SCT003 BKN004 OVC004 OVC009", most, limits) == kept
}

// The range is small, so that layers and limits often fall at the same height.
type Low = Int where 0 <= it <= 5

// Drops one layer at a time: the highest, then the thinnest, then the last. It spares the last
// ceiling that's left, if that's past a limit.
fn dropped_one_by_one(take kept: List<Layer>, most: Int, ceiling_feet: [Int]) -> List<Layer> {
  thickest_first: List<Cover> = [:overcast, :broken, :scattered, :few]
  for base in reverse 0..6 {
    for cover in reverse thickest_first {
      while kept.size > most and kept.find_last(Layer { cover, base }) is some(at) {
        is_last_ceiling = cover.is_ceiling and kept.count(layer => layer.cover.is_ceiling) == 1
        if is_last_ceiling and ceiling_feet.any(feet => base * 100 < feet) { break }
        _ = kept.remove(at)
      }
    }
  }

  kept
}

test "any sky is shortened as a model shortens it" (
  given: List<(Cover, Low)>,
  most: LayerCount,
  heights: List<Low>,
) {
  layers = given.map(((cover, base)) => Layer { cover, base }).sorted_by(layer => layer.base)
  ceiling_feet = heights.map(height => height * 100)
  watched = ceiling_feet.map(value => Limit { measure: :ceiling_feet, value })
  expect shorten(Sky { layers }, most, watched).layers
    == dropped_one_by_one(layers, most, ceiling_feet)
}
