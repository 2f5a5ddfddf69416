// Ink that has been weighed, and how far its true weight may be from what the balances showed.
import ./quantity { Weight }

// It truly weighs from `shown - under` to `shown + over`. Readings may list any number of tiny
// loads on a rough balance, so `over` can be far more than a tonne.
pub data Amount { shown: Weight = 0, under: Weight = 0, over: i128 = 0 }
  where under <= shown and over >= 0

// Each load may be off by the whole error, but can't weigh less than nothing. 0 g is no load.
pub fn Amount.of_loads(load: Weight, times: Int, error: Weight) -> Amount {
  if load == 0 { return Amount {} }
  Amount { shown: load * times, under: min(error, load) * times, over: i128(error) * times }
}

pub fn Amount.plus(self, other: Amount) -> Amount {
  Amount { shown: @shown + other.shown, under: @under + other.under, over: @over + other.over }
}
