import ./groups
import ./helpers { weather_of }
import ./weather { Cover }

fn shortened(given: Str, most: LayerCount) -> Text {
  sky = weather_of(given).sky else panic("the test gives a sky")
  groups.encode_part(:sky(shorten(sky, most)))
}

test "a sky that's short enough is left alone" {
  given = each("NCD", "OVC002", "FEW004 OVC004 SCT004")
  expect shortened(given, each(3, 6)) == given
}

test "at one height more cover is kept, and then the first, in the order given" {
  (most, kept): (LayerCount, Str) =
    each((1, "OVC020"), (2, "SCT020 OVC020"), (3, "FEW020 SCT020 OVC020"))

  expect shortened("FEW020 SCT020 FEW020 OVC020", most) == kept
}

test "the ceiling takes the last place only if it would be left out" {
  (most, kept): (LayerCount, Str) = each(
    (1, "OVC004"),
    (3, "FEW001 FEW002 OVC004"),
    (4, "FEW001 FEW002 SCT003 OVC004"),
    (5, "FEW001 FEW002 SCT003 BKN004 OVC004"),
  )

  expect shortened("FEW001 FEW002 SCT003 BKN004 OVC004 OVC009", most) == kept
}

// The range is small, so that layers often fall at the same height.
type Low = Int where 0 <= it <= 5

// Drops one layer at a time: the highest, then the thinnest, then the last. It spares the last
// ceiling that's left.
fn dropped_one_by_one(take kept: List<Layer>, most: Int) -> List<Layer> {
  thickest_first: List<Cover> = [:overcast, :broken, :scattered, :few]
  for base in reverse 0..6 {
    for cover in reverse thickest_first {
      while kept.size > most and kept.find_last(Layer { cover, base }) is some(at) {
        is_last_ceiling = cover.is_ceiling and kept.count(layer => layer.cover.is_ceiling) == 1
        if is_last_ceiling { break }
        _ = kept.remove(at)
      }
    }
  }

  kept
}

test "any sky is shortened as a model shortens it" (given: List<(Cover, Low)>, most: LayerCount) {
  layers = given.map(((cover, base)) => Layer { cover, base }).sorted_by(layer => layer.base)
  expect shorten(Sky { layers }, most).layers == dropped_one_by_one(layers, most)
}
