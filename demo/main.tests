import system { FakeStdout }

test "the demo reports the survivors of each collection" {
  var stdout = FakeStdout.new()
  with Console = edit stdout { screen_both(2000) }

  terpenes =
    collection(2000, 16, 6.0).count(compound => Assay.all.all(assay => passes(assay, compound)))
  expect terpenes > 0
  expect stdout.out.starts_with("Small, oily terpenes: {terpenes} survivors\n")
  expect stdout.out.contains("\nLarge, soluble saponins: ")
}
