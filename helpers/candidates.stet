// The collection that most tests screen.

// Returns candidates that are each their own position.
pub fn numbers(count: Size) -> List<Int> { List.filled_by(count, n => n) }
