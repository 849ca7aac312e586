test "the funnel finds a plain loop's survivors, in a collection that shifts" {
  collection = Collection.new(1, 4000)
  compounds = collection.compounds[..]
  outcome = Plan.new(Stage.all).screen(compounds, passes: (stage, compound) => {
    stage is :docking or collection.passes_stage(stage, compound)
  })

  // A test's clock stands still, so the router couldn't tell that docking is too slow to run first.
  expected = compounds.filter(compound => {
    Stage.all.all(stage => stage is :docking or collection.passes_stage(stage, compound))
  })

  expect expected.size > 0
  expect outcome.survivors.map(survivor => compounds[survivor.index]) == expected
}
