import ../rules/sketches { laid, sketch }

fn cells(shape: Shape) -> List<List<(Int, Int)>> {
  shape.columns.map(column => column.runs.map(run => (run.top, run.bottom)))
}

test "fray is drawn only where no other piece lies" {
  upper = laid(["RGIC", "rgiC"], 0, 0, id: 1)
  lower = laid(["Rg.c", "RGIC"], 0, 1, id: 2)
  expect cells(shown(upper, [upper, lower])) == cells(sketch(["RGIC", "..IC"]))
  expect cells(shown(lower, [upper, lower])) == cells(sketch(["R...", "RGIC"]))
  expect shown(upper, [upper]) == upper.shape.value
}
