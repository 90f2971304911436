// Chooses the few cloud layers that a draft reports, out of all that a sensor gave.
import ./limits { Limit }
import ./weather { Layer, LayerCount, Sky, Weather }

// The lowest `most` layers. If those would hide a ceiling that's past a limit, it takes the last
// place, or else a worsening would go unreported.
pub fn shorten(sky: Sky, most: LayerCount, watched: [Limit]) -> Sky {
  short = Sky { layers: lowest(sky.layers, most) }
  if not hides_a_limit(Weather { sky: short }, Weather { sky }, watched) { return short }
  ceiling = lowest(sky.layers.filter(layer => layer.cover.is_ceiling), 1)
  Sky { layers: lowest(sky.layers, most - 1) + ceiling }
}

fn hides_a_limit(shown: Weather, actual: Weather, watched: [Limit]) -> Bool {
  watched.any(limit => limit.is_crossed(actual) and not limit.is_crossed(shown))
}

// The layers stay in the order that they were given.
fn lowest(layers: [Layer], count: Size) -> List<Layer> {
  ranked = layers.sorted_indexes((one, other) => outranks(one, other))
  ranked.first_items(count).sorted().map(at => layers[at])
}

fn outranks(one: Layer, other: Layer) -> Bool {
  if one.base == other.base { Int(one.cover) > Int(other.cover) } else { one.base < other.base }
}
