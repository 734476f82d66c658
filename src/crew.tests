import ../test/helpers { game_from }

test "each item gets its own result, and every solver comes back" (items: List<u16>) {
  cores = each(1, 3)
  var crew = Crew<1>(game_from("a: hat\nb:"), cores)
  expect crew.map(items, (edit _, item) => "{item}") == items.map(item => "{item}")
  expect crew.idle.size == cores
}
