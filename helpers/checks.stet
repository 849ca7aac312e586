// What a script uses in place of a test's `expect`.

pub data Broken { rule: Text }

pub fn check(holds: Bool, rule: Str) {
  if not holds { fail Broken { rule } }
}
