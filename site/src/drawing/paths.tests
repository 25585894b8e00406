import ../rules/shape { Edges }
import ../rules/sketches { laid, sketch }

test "each color is drawn over just its own cells" {
  paths = dye_paths(sketch(["RGR", "R.R"]))
  expect paths.keys() == [:red, :gold]
  expect paths.values() == ["M0 0h1V2h-1zM2 0h1V2h-1z", "M1 0h1V1h-1z"]
}

test "an outline is one loop, with another for each hole" {
  expect outline_path(sketch(["RG", "R."])) == "M0 0H1H2V1H1V2H0V1V0z"
  expect outline_path(sketch(["RGI", "R.I", "RGI"])).bytes.count(letter => letter == 'z') == 2
}

test "a finished edge is drawn on its own side, as far as the cloth reaches it" {
  rows = ["RGI", "R..", "R.."]
  expect finished_edge_path(sketch(rows)) == ""
  expect finished_edge_path(sketch(rows, edges: Edges { top: true, right: true }))
    == "M0 0h1M1 0h1M2 0h1M3 0v1"
  expect finished_edge_path(sketch(rows, edges: Edges { bottom: true, left: true }))
    == "M0 3h1M0 0v1M0 1v1M0 2v1"
}

test "stitches cross a seam only where the edges meet" {
  upper = laid(["RGIRG"], 0, 0)
  lower = laid(["RGI..", "RGI..", "RGIRG"], 0, 1)
  expect stitch_path(lower, upper, 1.5) == "M0.5 0.25v1.5M2.5 0.25v1.5"
}

test "a seam of one thread has a stitch, wherever it lies" {
  (x, stitch) = each((0, "M0.5 0.25v1.5"), (1, "M1.5 0.25v1.5"), (-1, "M-0.5 0.25v1.5"))
  expect stitch_path(laid(["RGI"], x, 0), laid(["R..", "R..", "RGI"], x, 1), 1.5) == stitch
}

test "a seam is stitched where its fray is squeezed" {
  expect stitch_path(laid(["R", "r"], 0, 0), laid(["r", "R"], 0, 1), 1.5) == "M0.5 1.25v1.5"
}

expect center_of(laid(["RG", "RG"], 10, 20)) == (11.0, 21.0)
