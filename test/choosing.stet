// Checks by the real clock that looking ahead leaves most of a run's time for 64 quick tests.

import /bench/choosing { Shape, collection }

data MostlyChoosing { shape: Text }

fn main() {
  candidates = collection(500_000)
  for shape in Shape.all {
    // A busy machine can spoil one run, so the best of three counts.
    percents = List.filled_by(3, _ => {
      shape.percent_in_tests(candidates, strictest: 40, workers: 1, look_ahead: true)
    })

    if percents.all(percent => percent <= 50) { fail MostlyChoosing { shape: shape.name } }
  }
}
