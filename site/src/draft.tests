import ./rules/sample
import ./rules/tracing { rectangle }

fn seven_cm_wide(dyes: [Dye]) -> Draft {
  var draft =
    Draft(Fragment { id: 50, name: "Scrap", tracing: Tracing { outline: rectangle(70, 30) } })
  for dye in dyes { draft.add_stripe(dye) }
  draft
}

fn listed(draft: Draft) -> Text {
  draft.stripes().map(stripe => "{stripe.dye.name} {cm(stripe.width)}").join(", ")
}

test "a record that's opened and saved is unchanged" {
  recorded = sample.study().fragments
  for fragment in recorded {
    expect Draft(fragment).problem(recorded) is none and Draft(fragment).fragment() == fragment
  }
}

test "stripes are repeated, stretched or trimmed to the tracing" {
  var repeated = seven_cm_wide([:red, :gold]), stretched = seven_cm_wide([:red, :gold])
  var trimmed = seven_cm_wide([:red, :gold, :tan, :sky, :rose])
  repeated.fill(:repeat)
  stretched.fill(:stretch)
  trimmed.fill(:stretch)
  expect listed(repeated) == "red 2, gold 2, red 2, gold 1"
  expect listed(stretched) == "red 2, gold 5"
  expect listed(trimmed) == "red 2, gold 2, tan 2, sky 1"
}

test "a width that's missing or off the grid is refused, and filling doesn't drop its stripe" {
  var draft = seven_cm_wide([:red, :gold])
  widths: List<F64?> = [none, 0.0, -1.0, 1.2, 1.0e30]
  draft.rows[0].width_cm = widths[each(0..5)]
  draft.fill(:stretch)
  expect draft.problem([]) == "Give each stripe a width, in steps of 0.5 cm."
}

test "a draft with no problem has a shape" (tracing: Tracing, dyes: List<Dye>, filling: Filling) {
  var draft = Draft { ..seven_cm_wide(dyes), outline: tracing.outline, warp: tracing.warp }
  draft.fill(filling)
  expect (draft.problem([]) is none) == (draft.fragment().shape() is not none)
}
