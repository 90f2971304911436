import ./groups
import ./helpers { weather_of }

fn shortened(given: Str, most: LayerCount, ceiling_feet: [Int]) -> Text {
  sky = weather_of(given).sky else panic("the test gives a sky")
  watched = ceiling_feet.map(value => Limit { measure: :ceiling_feet, value })
  groups.encode_part(:sky(shorten(sky, most, watched)))
}

test "a sky that's short enough is left alone" {
  given = each("NCD", "OVC002", "FEW004 OVC004 SCT004")
  expect shortened(given, each(3, 6), [500]) == given
}

test "at one height more cover is kept, and then the first, in the order given" {
  (most, kept): (LayerCount, Str) =
    each((1, "OVC020"), (2, "SCT020 OVC020"), (3, "FEW020 SCT020 OVC020"))

  expect shortened("FEW020 SCT020 FEW020 OVC020", most, []) == kept
}

test "a ceiling takes the last place only if a limit would be hidden without it" {
  (most, limits, kept): (LayerCount, List<Int>, Str) = each(
    (3, [], "FEW001 FEW002 SCT003"),
    (3, [400], "FEW001 FEW002 SCT003"),
    (3, [200, 401], "FEW001 FEW002 OVC004"),
    (1, [1000], "OVC004"),
    (4, [1000], "FEW001 FEW002 SCT003 OVC004"),
  )

  expect shortened("FEW001 FEW002 SCT003 BKN004 OVC004 OVC009", most, limits) == kept
}
