test "laptops that swap files have the same survey" (a: List<Observation>, b: List<Observation>) {
  first = Survey().merged(a)
  second = Survey().merged(b)
  expect first.merged(second.observations) == second.merged(first.observations)
  expect first.merged(a + a) == first
}
