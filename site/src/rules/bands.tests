import ./sketches { laid }

fn bands_of(row: Str) -> List<Band> { find_bands([laid([row], 10, 0)]) }

test "a band is two whole rounds or more, with any part of another" {
  expect bands_of("CRGIRGIRB") == [Band { left: 11, right: 18, period: 3 }]
  expect bands_of("RGRGCIIBIIB")
    == [Band { left: 10, right: 14, period: 2 }, Band { left: 15, right: 21, period: 3 }]
  expect bands_of(each("CRGIRGB", "CRRRRRRB", "R")).is_empty()
}

test "a band doesn't run through columns that no piece has" {
  expect find_bands([laid(["RG"], 0, 0), laid(["RG"], 4, 0), laid(["RG"], 8, 0)]).is_empty()
}

test "where pieces differ, a band has the color of the earliest laid" {
  (even, uneven) = (laid(["RRGIIRRGII"], 0, 0), laid(["RRGGI"], 0, 1))
  expect find_bands([even, uneven]) == [Band { left: 0, right: 10, period: 5 }]
  expect find_bands([uneven, even]).is_empty()
}

expect find_bands([]).is_empty()
