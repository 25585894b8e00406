import ./sketches { sketch }

test "a half turn reverses the stripes, the outline and the finished edges" {
  shape = sketch(["RGI", "R..", "RG."], edges: Edges { left: true, top: true })
  expect shape.turned() == sketch([".GR", "..R", "IGR"], edges: Edges { right: true, bottom: true })
  expect shape.turned().turned() == shape
}

expect sketch(["RGI", "R..", "RG."]).area() == 6
