// Chooses the few cloud layers that a draft reports, out of all that a sensor gave.
import ./limits { Limit }
import ./weather { Layer, LayerCount, Sky, Weather }

// No layer that's missing from `kept` is lower than this one, or as low and with more cover.
pub spec fn is_among_lowest(layer: Layer, kept: [Layer], given: [Layer]) -> Bool {
  every other in given {
    kept.has(other)
      or layer.base < other.base
      or (layer.base == other.base and Int(layer.cover) >= Int(other.cover))
  }
}

// It's the lowest layer that's broken or overcast, and the overcast one if both are at that height.
pub spec fn is_the_ceiling(layer: Layer, sky: Sky) -> Bool {
  layer.cover is :broken | :overcast and every other in sky.layers {
    other.cover is :few | :scattered
      or layer.base < other.base
      or (layer.base == other.base and Int(layer.cover) >= Int(other.cover))
  }
}

// `short` has as many of the sky's layers as fit. They're the lowest, except that the last may be
// the ceiling.
pub spec fn is_shortened(sky: Sky, short: Sky, most: Int) -> Bool {
  if sky.layers.size <= most { return short == sky }
  short.layers.size == most and every at, layer in short.layers {
    sky.layers.has(layer)
      and (is_among_lowest(layer, short.layers, sky.layers)
        or (at == most - 1 and is_the_ceiling(layer, sky)))
  }
}

// The lowest `most` layers. If those would leave out the ceiling, it takes the last place.
pub fn shorten(sky: Sky, most: LayerCount) -> Sky {
  claim is_shortened(sky, result, most)

  // No pilot is told of another ceiling than the sensor's, or that there's none.
  claim result.ceiling() == sky.ceiling()

  // No pilot is told that the sky is clear of a limit that it's past, or the other way around. This
  // follows only while the ceiling is all that limits judge of a sky, so it's claimed by itself.
  claim every limit: Limit {
    limit.is_crossed(Weather { sky: result }) == limit.is_crossed(Weather { sky })
  }

  if sky.layers.size <= most { return sky }
  short = Sky { layers: lowest(sky.layers, most) }
  if short.ceiling() == sky.ceiling() { return short }
  ceiling = lowest(sky.layers.filter(layer => layer.cover.is_ceiling), 1)

  // The ceiling was left out, so there is one.
  prove ceiling.size == 1 and ceiling[0].cover.is_ceiling

  Sky { layers: lowest(sky.layers, most - 1) + ceiling }
}

// The layers stay in the order that they were given.
fn lowest(layers: [Layer], count: Size) -> List<Layer> {
  claim result.size == min(count, layers.size)
  claim every layer in result { layers.has(layer) and is_among_lowest(layer, result, layers) }

  ranked = layers.sorted_indexes((one, other) => outranks(one, other))
  ranked.first_items(count).sorted().map(at => layers[at])
}

// Whether `one` is lower, or as low and with more cover.
pub fn outranks(one: Layer, other: Layer) -> Bool {
  if one.base == other.base { Int(one.cover) > Int(other.cover) } else { one.base < other.base }
}
