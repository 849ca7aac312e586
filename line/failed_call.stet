// The calls whose candidates were set aside.

import ./precedence { TestId }

// `index` is the candidate's position in the collection.
pub data FailedCall { index: Int, test: TestId }
