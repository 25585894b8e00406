test "stripes are spread over their columns in order" {
  stripes = [Stripe { dye: :red, width: 2 }, Stripe { dye: :gold, width: 1 }]
  expect column_dyes(stripes) == [:red, :red, :gold]
  expect from_columns([:red, :red, :gold]) == stripes
}

test "columns survive being gathered into stripes" (dyes: List<Dye>) {
  expect column_dyes(from_columns(dyes)) == dyes
}
