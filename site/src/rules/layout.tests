import ./extent { Extent, extent_of }
import ./shape { Edges }
import ./sketches { laid }

test "stripes have to agree in color and order, with no change of color over 5 mm out" {
  placed = [laid(["RRGI"], 0, 0)]
  expect breaks_no_rule(laid(["RGIC"], 1, 1), placed)
  expect not breaks_no_rule(laid([each("RIG", "IGR", "RGCI")], 1, 1), placed)
  expect breaks_no_rule(laid(["RGG"], 1, 1), placed)
    and breaks_no_rule(laid(["RGI"], 0, 50), placed)
  expect not breaks_no_rule(laid([each("RGI", "RGII")], -1, 50), placed)
}

test "the 5 mm is allowed against each piece, so errors can't add up" {
  (first, second) = (laid(["RRGGGIII"], 0, 0), laid(["RRGGIIII"], 0, 1))
  third = laid(["RRGIIIII"], 0, 2)
  expect breaks_no_rule(second, [first])
    and breaks_no_rule(third, [second])
    and not breaks_no_rule(third, [first, second])
}

test "torn edges may interlock, but no cell is covered twice" {
  placed = [laid(["RGI", "R..", "RGI"], 0, 0)]
  expect breaks_no_rule(laid(["GIC"], 1, 1), placed)
  expect not breaks_no_rule(laid(["GIC"], 1, each(0, 2)), placed)
  expect not breaks_no_rule(laid(["RGI"], 0, 1), placed)
}

test "two pieces may share a cell only if it's fray of one of them" {
  expect breaks_no_rule(laid(["RGI"], 0, 1), [laid(["RGI", "r.."], 0, 0)])
  expect breaks_no_rule(laid(["rGI"], 0, 1), [laid(["RGI", each("R..", "r..")], 0, 0)])
  expect not breaks_no_rule(laid(["rGI"], 0, 1), [laid(["RGI", "rG."], 0, 0)])
  expect not breaks_no_rule(laid(["rG"], -1, 1), [laid(["G"], 0, 0, edges: Edges { left: true })])
}

test "a finished edge stops cloth on its own side only, whichever piece came first" {
  sides = [
    (Edges { left: true }, -1, 9),
    (Edges { right: true }, 1, 9),
    (Edges { top: true }, 9, -1),
    (Edges { bottom: true }, 9, 1),
  ]
  for (edges, x, y) in sides {
    edged = laid(["R"], 0, 0, edges: edges)
    expect not breaks_no_rule(laid(["R"], x, y), [edged])
      and not breaks_no_rule(edged, [laid(["R"], x, y)])
    expect breaks_no_rule(laid(["R"], -x, -y), [edged])
      and breaks_no_rule(laid(["R"], x / 2, y / 2), [edged])
  }
}

test "a layout turns away a piece that breaks a rule, and measures the rest" {
  var layout = Layout()
  expect layout.add(laid(["RGI", "RG."], 0, 0))
  expect not layout.add(laid(["II"], 0, 2))
  expect layout.add(laid(["CCR"], -2, 2))
  expect extent_of(layout.pieces) == Extent { left: -2, top: 0, right: 3, bottom: 3 }
}
