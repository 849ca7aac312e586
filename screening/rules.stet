// What a plan's rules mean, for the claims of `Plan.new` and of a whole run.

part of screening

// Each test's prerequisites, which `Plan.new` claims to be just those in the rules.
internal spec fn Plan.needs(self) -> [Mask] { @precedence.needs }

// Says that each test needs those that the rules put before it, and no others.
spec fn are_needs_of<Test: Copy + Owned + Equal>(
  needs: [Mask],
  tests: [Test],
  rules: [Rule<Test>],
) -> Bool {
  needs.size == tests.size
    and tests.size <= max_tests
    and (every rule in rules {
      tests.find(rule.first) is some(first)
        and tests.find(rule.then) is some(then)
        and has(needs[then], first)
    })
    and every then, needed in needs {
      every first in 0..max_tests {
        if has(needed, first) {
          any rule in rules {
            tests.find(rule.first) == first and tests.find(rule.then) == then
          }
        }
      }
    }
}

// Says that each test outside `reached` has to come after another that's outside it too, which
// takes a cycle.
spec fn is_dead_end<Test: Copy + Owned + Equal>(
  reached: Mask,
  tests: [Test],
  rules: [Rule<Test>],
) -> Bool {
  tests.size <= max_tests and every then in 0..tests.size {
    has(reached, then) or any rule in rules {
      tests.find(rule.then) == then
        and tests.find(rule.first) is some(first)
        and not has(reached, first)
    }
  }
}
