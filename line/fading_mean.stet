// A mean in which earlier samples count for less.

pub type FadingMean { pub readonly sum: F64 = 0.0, pub readonly count: F64 = 0.0 }

pub fn FadingMean.new() -> FadingMean { FadingMean {} }

// `keep`, from 0 to 1, is how much of their weight the earlier samples retain.
pub fn FadingMean.add(edit self, sum: Int, count: Int, keep: F64) {
  @sum = @sum * keep + F64(sum)
  @count = @count * keep + F64(count)
}

pub fn FadingMean.mean(self) -> F64 {
  if @count > 0.0 { @sum / @count } else { 0.0 }
}

pub spec fn FadingMean.has_added(
  self,
  before: FadingMean,
  sum: Int,
  count: Int,
  keep: F64,
) -> Bool {
  identical(@sum, before.sum * keep + F64(sum))
    and identical(@count, before.count * keep + F64(count))
}
