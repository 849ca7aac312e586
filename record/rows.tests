type Few = Int where 0 <= it < 40
type Change = push(List<PackedVerdict>) | extend(Few, List<PackedVerdict>)

expect [0, 1, 3, 4, 12, 15, 16, 64].map(count => width_for(count)) == [1, 2, 3, 4, 5, 5, 6, 8]

test "rows read back as plain lists do" (changes: List<Change>) {
  test_count = each(1, 3, 12, 200, (1 << 31) - 1)
  var rows = Rows.new(width_for(test_count), 30), plain = List.filled(30, List<PackedVerdict>())
  for change in changes {
    match change {
      :push(verdicts) => {
        expect rows.push(among(test_count, verdicts)) == plain.size
        plain.push(among(test_count, verdicts))
      }
      :extend(row, verdicts) => {
        rows.extend(row % plain.size, among(test_count, verdicts))
        plain[row % plain.size].extend(among(test_count, verdicts))
      }
    }
  }

  expect List.filled_by(rows.count, row => rows.verdicts(row)) == plain
}

fn among(test_count: Int, verdicts: [PackedVerdict]) -> List<PackedVerdict> {
  verdicts.map(verdict => PackedVerdict { ..verdict, test: verdict.test % test_count })
}
