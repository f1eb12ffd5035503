fn flawed_field(colors: Str, sizes: Str) -> Text? {
  design =
    json.decode<Design>(`{"name":"Hat","gauge":22,"colors":` + colors + `,"sizes":` + sizes + "}")
  design.flaw()?.field
}

const two_colors: Str = `[{"name":"main"},{"name":"trim"}]`

test "each size needs a length for exactly the pattern's colors" {
  expect flawed_field(two_colors, `[{"name":"S","meters":{"main":90,"trim":0}}]`) is none

  meters = each(
    `{"main":90}`,
    `{"main":90,"trin":5}`,
    `{"main":90,"trim":5,"cuff":5}`,
    `{"main":0,"trim":0}`,
  )
  expect flawed_field(two_colors, `[{"name":"S","meters":` + meters + "}]") == "sizes[0].meters"
}

test "a pattern needs colors and sizes, with different names" {
  small = `{"name":"S","meters":{"main":90,"trim":5}}`
  expect flawed_field("[]", "[{small}]") == "colors"
  expect flawed_field(`[{"name":"main"},{"name":"Main "}]`, "[{small}]") == "colors"
  expect flawed_field(two_colors, "[]") == "sizes"
  expect flawed_field(two_colors, "[{small},{small}]") == "sizes"
}
