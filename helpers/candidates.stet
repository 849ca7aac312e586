// The collection that most tests screen, and the simplest tests for it.

// Returns candidates that are each their own position.
pub fn numbers(count: Size) -> List<Int> { List.filled_by(count, n => n) }

// A candidate fails test n if it's a multiple of n.
pub fn passes(divisor: Int, candidate: Int) -> Bool { candidate % divisor != 0 }
