import ./piece { Cutout }
import ./shape { Edges }
import ./sketches { laid, sketch }
import ./weave { find_repeat }

const three_sides = Edges { left: true, top: true, right: true }

fn poses_of(rows: [Str], others: [Piece], edges: Edges = Edges {}) -> List<Pose> {
  trial = Trial { cutout: Cutout(9, sketch(rows, edges: edges)), others }
  matching_poses(trial, find_repeat(others))
}

expect poses_of(["RG"], []).is_empty()

test "a fragment is offered above and below the stripes that it shares" {
  expect poses_of(["GI"], [laid(["RGIC"], 0, 0)]) == [Pose { x: 1, y: -1 }, Pose { x: 1, y: 1 }]
}

test "each round of a repeat is offered" {
  others = [laid(["RGIRGIRGI"], 0, 0, edges: three_sides)]
  expect poses_of(["GI"], others).map(pose => Int(pose.x)) == [1, 4, 7]
}

test "stripes in the opposite order match only after a half turn" {
  others = [laid(["RGIC"], 0, 0, edges: three_sides)]
  expect poses_of(["IGR"], others) == [Pose { x: 0, y: 1, is_turned: true }]
  expect poses_of([each("RIG", "RGGI")], others).is_empty()
}

test "a fragment slides into a tear until it touches" {
  others = [laid(["RGIC", "R..C", "R..C"], 0, 0, edges: three_sides)]
  expect poses_of(["GI"], others) == [Pose { x: 1, y: 1 }]
}

test "a selvedge is offered only at the side of the cloth" {
  others = [laid(["RGIRGIRGI"], 0, 0, edges: three_sides)]
  expect poses_of(["RG"], others, edges: Edges { left: true }) == [Pose { x: 0, y: 1 }]
}

test "the repeat carries on past an open side, for one round" {
  others = [laid(["RGIRGI"], 0, 0, edges: Edges { left: true, top: true })]
  expect poses_of(["GI"], others) == [Pose { x: 1, y: 1 }, Pose { x: 4, y: 1 }, Pose { x: 7, y: 0 }]
}

test "under 5 cm, one shared color is enough only for a plain fragment, which matches either way up" {
  others = [laid(["RGGI"], 0, 0, edges: Edges { top: true })]
  expect poses_of(["IC"], others).is_empty()
  upright: List<Pose> = [Pose { x: 1, y: 1 }, Pose { x: 2, y: 1 }]
  expect poses_of(["G"], others) == upright + upright.map(pose => Pose { ..pose, is_turned: true })
}

test "a loom end that can't touch anything lies level with the end of the layout" {
  others = [laid(["RGI", "R..", "R..", "R.."], 0, 0, edges: three_sides)]
  expect poses_of(["GI"], others, edges: Edges { bottom: true }) == [Pose { x: 1, y: 3 }]
}

test "a long fragment beside a short layout keeps clear of its loom end" {
  others = [laid(["RGIRGI"], 0, 0, edges: Edges { left: true, bottom: true })]
  expect poses_of(["GI", "GI"], others)
    == [Pose { x: 1, y: -2 }, Pose { x: 4, y: -2 }, Pose { x: 7, y: -1 }]
}

test "a fragment that a loom end stops short of its neighbor is offered where it stops" {
  under = [laid(["RGIC"], 0, 0, edges: Edges { top: true })]
  expect poses_of(["..R", "..R", "..R", "ICR"], under) == [Pose { x: 2, y: 0 }]
  over = [laid(["RGIC"], 0, 0, edges: Edges { bottom: true })]
  expect poses_of(["ICR", "..R", "..R", "..R"], over) == [Pose { x: 2, y: -3 }]
}

test "a fragment is offered where its stripes match a neck that's too thin for the grid" {
  var necked = sketch(["R..C"])
  (necked.columns[1].dye, necked.columns[2].dye) = (:gold, :indigo)
  expect poses_of(["GI"], [Cutout(0, necked).at(Pose {})]) == [Pose { x: 1 }]
}

test "the repeat alone offers nothing within a border, even where its threads are lost" {
  others = [
    laid(["C"], 0, 0, edges: Edges { left: true, top: true }),
    laid(["CRGIRGI"], 6, 0, edges: Edges { right: true }),
  ]
  expect poses_of(["RG"], others).map(pose => Int(pose.x)) == [7, 10]
}

test "a fragment with a border of its own is offered only where it shares stripes" {
  others = [laid(["CRGIRGI"], 0, 0, edges: Edges { left: true, top: true })]
  expect poses_of(["GIB"], others, edges: Edges { right: true }) == [Pose { x: 5, y: 1 }]
}

test "fray needs no room, but is given it where there's any" {
  open = [laid(["RGI", "r.."], 0, 0, edges: three_sides)]
  expect poses_of(["RGI"], open) == [Pose { y: 2 }]
  closed = open[..] + [laid(["RGI"], 0, 2, edges: Edges { bottom: true })]
  expect poses_of(["RGI"], closed) == [Pose { y: 1 }]
}

test "a squeezed fragment rests where it shares cells in the fewest threads, or else higher up" {
  (upper, y) = each(("rg.", 2), ("r..", 1))
  others = [
    laid(["RGI", upper], 0, 0, edges: three_sides),
    laid(["..i", "RGI"], 0, 2, edges: Edges { bottom: true }),
  ]
  expect poses_of(["RGI"], others) == [Pose { y }]
}
