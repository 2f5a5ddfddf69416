// The studio's balances, and how an amount is weighed on them.
import unicode
import ./lines { Line, Mistake }
import ./quantity { PositiveWeight, Weight }

// A load may truly weigh up to `error` more or less than the balance shows.
pub data Balance { name: Text, step: PositiveWeight, capacity: PositiveWeight, error: Weight = 0 }
  where step <= capacity and error < capacity

pub fn Balance.full_load(self) -> PositiveWeight { @capacity / @step * @step }

pub fn have_errors(balances: [Balance]) -> Bool { balances.any(balance => balance.error > 0) }

// However an amount is weighed, it may be off by at least this part of itself, up to all of it.
pub fn least_relative_error(balances: [Balance]) -> F64 {
  var least = 1.0
  for balance in balances {
    least = min(least, F64(balance.error) / F64(balance.full_load()))
  }

  least
}

// One weight to put on a balance, once or several times over.
pub type Weighing {
  pub readonly balance: Balance,
  pub readonly weight: Weight,
  pub readonly times: Weight,
}
  // It's a whole number of steps, on a balance that can hold it.
  claim @weight % @balance.step == 0 and @weight <= @balance.capacity
  // It never takes ink out, and never asks for nothing.
  claim @weight > 0 and @times > 0

pub spec fn total_of(weighings: [Weighing]) -> Int {
  weighings.sum(weighing => weighing.weight * weighing.times)
}

pub fn parse(file: Str) -> List<Balance> {
  var balances = List<Balance>(), names = Set<Text>()
  for line in lines.of(file) {
    balance = parse_balance(line)
    if not names.add(unicode.name_key(balance.name)) {
      fail line.mistake("{balance.name} is listed twice")
    }

    balances.push(balance)
  }

  if balances.is_empty() {
    fail Mistake { line: none, message: "there are no balances" }
  }

  balances
}

fn parse_balance(line: Line) -> Balance {
  line.check_one_entry("capacity")
  (name, values) = line.entry()
  (step_text, capacity_text, error_text) = match values {
    ["step", step, "capacity", capacity] => (step, capacity, Text("0"))
    ["step", step, "capacity", capacity, "error", error] => (step, capacity, error)
    else => fail line.mistake("expected a line like `bench: step 0.1 g capacity 2000 g`")
  }

  step = line.positive_weight(step_text)
  capacity = line.positive_weight(capacity_text)
  if step > capacity { fail line.mistake("the step is more than the capacity") }
  error = line.weight(error_text)
  if error >= capacity { fail line.mistake("the error must be below the capacity") }
  Balance { name, step, capacity, error }
}

// Returns the balances whose steps a plan may count in: the finest, and any other whose step isn't
// a multiple of a finer one, as with 0.5 g beside 0.2 g.
pub fn finest(balances: [Balance]) -> List<Balance> {
  claim every balance in result { balances.has(balance) }
  claim result.is_empty() == balances.is_empty()

  var chosen = List<Balance>()
  for balance in balances.sorted_by(balance => (balance.step, -balance.capacity)) {
    if chosen.all(finer => balance.step % finer.step != 0) { chosen.push(balance) }
  }

  chosen
}

// With errors, a plan may also count in the steps of a balance that's truer than the finer ones.
pub fn finest_or_truer(balances: [Balance]) -> List<Balance> {
  claim every balance in result { balances.has(balance) }

  var chosen = List<Balance>()
  for balance in balances.sorted_by(balance => (balance.step, balance.error)) {
    if chosen.all(finer => balance.step % finer.step != 0 or balance.can_be_truer_than(finer)) {
      chosen.push(balance)
    }
  }

  chosen
}

// It has less error in one load, or in a heavy amount.
fn Balance.can_be_truer_than(self, other: Balance) -> Bool {
  @error < other.error or i128(@error) * other.capacity < i128(other.error) * @capacity
}

// Splits an amount into few loads. The bulk may go on any balance, and the rest goes on the one
// whose steps it's counted in. Between equally many loads, it prefers the finer balance.
pub fn weigh(amount: Weight, step_balance: Balance, balances: [Balance]) -> List<Weighing> {
  require amount % step_balance.step == 0
  claim total_of(result) == amount
  claim every weighing in result {
    weighing.balance == step_balance or balances.has(weighing.balance)
  }

  var best = loads(amount, step_balance)
  for bulk_balance in balances.sorted_by(balance => balance.step) {
    bulk = bulk_of(amount, bulk_balance.step, step_balance.step)
    split = loads(bulk, bulk_balance) + loads(amount - bulk, step_balance)
    if load_count(split) < load_count(best) { best = split }
  }

  best
}

pub fn load_count(weighings: [Weighing]) -> Int { weighings.sum(weighing => weighing.times) }

// Returns the most of `amount` that's a whole number of both steps.
pub fn bulk_of(amount: Weight, bulk_step: PositiveWeight, rest_step: PositiveWeight) -> Weight {
  common = i128(bulk_step / bulk_step.gcd(rest_step)) * rest_step
  Int(amount - amount % common)
}

// Weighs an amount on one balance, as full loads and then what's left.
pub fn loads(amount: Weight, balance: Balance) -> List<Weighing> {
  require amount % balance.step == 0
  claim total_of(result) == amount
  claim every weighing in result { weighing.balance == balance }

  full = balance.full_load()
  var weighings = List<Weighing>()
  if amount >= full {
    weighings.push(Weighing { balance, weight: full, times: amount / full })
  }

  if amount % full > 0 {
    weighings.push(Weighing { balance, weight: amount % full, times: 1 })
  }

  weighings
}
