import ./shape { Edges }
import ./sketches { laid }

fn period_of(row: Str) -> Int? { find_repeat([laid([row], 0, 0)])?.period() }

test "a repeat is found once a whole stripe and its neighbors come round again" {
  expect period_of("RRGIRRGI") == 4
  expect period_of("RGRGRGRGRG") == 2
  expect period_of(each("RRGIRRG", "RRRRRR", "RGICB", "R")) is none
}

test "one stripe that breaks the pattern rules a repeat out" {
  expect period_of("RGIRGIRGC") is none
}

test "a repeat may take several pieces to see, and runs on past them" {
  pieces = [laid(["RRGIR"], -1, 0), laid(["IRRGI"], 2, 1)]
  expect find_repeat(pieces[..1]) is none and find_repeat(pieces[1..]) is none
  repeat = find_repeat(pieces) else panic("the two pieces show a repeat")
  expect repeat.is_followed_by(laid(["GIR"], each(-7, 1, 13), 0))
  expect not repeat.is_followed_by(laid(["GIR"], each(-6, 0, 14), 0))
}

test "columns between two pieces have no known color" {
  weave = weave_of([laid(["R"], 3, 0), laid(["G"], 1, 0)])
  expect weave == Weave { left: 1, dyes: [:gold, none, :red] }
}

const selvedges = Edges { left: true, right: true }

fn field_of(row: Str, edges: Edges) -> Field? {
  find_repeat([laid([row], 10, 0, edges: edges)])?.field
}

test "a border is as narrow as it can be, and lies next to a selvedge" {
  expect field_of("RGIRGI", selvedges) == Field {}
  expect field_of("CIRGIRGIB", selvedges) == Field { left: 11, right: 18 }
  expect field_of("CRGIRGI", Edges { left: true }) == Field { left: 11 }
  expect field_of("CRGIRGI", Edges { right: true }) is none
}

test "of two fields the wider is read, and of two as wide, the one on the left" {
  expect field_of("RGRGRCIBIBIB", selvedges) == Field { left: 16 }
  expect field_of("RGRGRCIBIBI", selvedges) == Field { right: 15 }
}

test "where pieces differ, the weave and its repeat have the color of the earliest laid" {
  (even, uneven) = (laid(["RRGIIRRGII"], 0, 0), laid(["RRGGI"], 0, 1))
  expect weave_of([even, uneven]) == weave_of([even])
  expect weave_of([uneven, even]) == weave_of([laid(["RRGGIRRGII"], 0, 0)])
  expect find_repeat([even, uneven])?.period() == 5 and find_repeat([uneven, even]) is none
}
