fn amended(original: Weather, line: Str) -> Weather { apply(parse(line.words().list()), original) }

test "missing values are written as slashes" { expect encode(Weather {}) == "/////KT //// //////" }

test "each kind of group is written as it was read" {
  line = each(
    "27015G28KT 0800 FEW003 BKN005",
    "00000KT 9999 NCD",
    "VRB02KT 0000 OVC000",
    "360105G130KT //// SCT250",
  )
  expect encode(amended(Weather {}, line)) == line
}

test "groups change only the parts that they give" {
  original = amended(Weather {}, "27015KT 9999 FEW030")
  expect encode(amended(original, "0400")) == "27015KT 0400 FEW030"
  expect encode(amended(original, "OVC020 /////KT SCT004")) == "/////KT 9999 SCT004 OVC020"
}

test "a slip of the keyboard is refused" {
  word = each(
    "800",
    "08000",
    "+800",
    "27515KT",
    "37015KT",
    "00015KT",
    "2705KT",
    "27015G10KT",
    "27015GKT",
    "BKN05",
    "BKN-05",
    "éé15KT",
    "KT",
    "fog",
  )
  expect parse([word]) fails BadGroup { .. }
}

test "a part can't be given twice" {
  line = each("0800 0900", "//// 0900", "27015KT 00000KT", "NCD BKN005", "BKN005 //////")
  expect amended(Weather {}, line) fails BadGroup { .. }
}

test "whatever is written reads back the same" (given: Weather, original: Weather) {
  // Gusts are above the mean and layers go upward, as they do from sensors and the observer.
  var reported = copy given
  if edit reported.wind is some(wind) and wind.gust is some(gust) and gust <= wind.knots {
    wind.gust = none
  }

  if edit reported.sky is some(sky) { sky.layers.sort_by(layer => layer.base) }
  expect amended(original, encode(reported)) == reported
}
