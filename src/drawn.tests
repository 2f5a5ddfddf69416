// Drawn jobs of every kind, including those that have to be refused.
import ./printer { Ink, Printer, Scale }

pub type Count = Int where 1 <= it <= 99
type Zeros = Int where 0 <= it <= 3

// From 1 to 99,000, so that traces are as common as large amounts.
pub data Figure { count: Count, zeros: Zeros }

pub fn Figure.value(self) -> Int { @count * Int(10).pow(@zeros) }

type Percent = Int where 1 <= it <= 20
pub type Tolerance = five | one | tight | loose | widest | nil | plain(Percent)

table hundredths(tolerance: Tolerance) -> Int {
  :five           => 500
  :one            => 100
  :tight          => 25
  :loose          => 5_000
  :widest         => 9_999
  :nil            => 0
  :plain(percent) => 100 * percent
}

pub data Color { parts: Figure, tolerance: Tolerance }
pub type PlainColor = Color where it.tolerance is :plain(_)
type Colors = List<Color> where 1 <= it.size <= 4

// A step is in hundredths of a gram, so it's often no multiple of another, as with 0.07 and 0.3.
// 0 stands for a milligram.
type Step = Int where 0 <= it <= 100
pub data Equipment { step: Step, steps_held: Figure }
type Studio = List<Equipment> where 1 <= it.size <= 3

pub const bench = Equipment { step: 100, steps_held: Figure { count: 5, zeros: 3 } }

pub data DrawnJob {
  colors: Colors,
  base: Zeros?,  // Any color may be the base, however little of it there is.
  studio: Studio,
  size: Figure,
  allowance: Figure?,  // How far --max is above the batch.
}

// The batch and the maximum are in micrograms, and needn't be whole steps.
pub fn DrawnJob.batch(self) -> Int { @size.value() * 100_000 }

pub fn DrawnJob.max(self) -> Int? {
  @allowance.map(over => @batch() + @batch() * (over.value() - 1) / 1_000)
}

// A balance's error, in hundredths of its step. It's cut down to just below the capacity.
pub table Roughness | hundredths: Int {
  half_a_step       | 50
  exact             | 0
  slight            | 3
  a_step            | 100
  many_steps        | 700
}

pub fn DrawnJob.printer(self, errors: [Roughness; 3] = [:exact; 3]) -> Printer {
  var inks = inks_of(@colors)
  if @base is some(position) { inks[position % inks.size].is_base = true }
  Printer(inks, scales_of(@studio, errors))
}

// This printer is never refused. The recipe is at least a fifth base, so there's always room for a
// premix.
pub fn roomy_printer(colors: [PlainColor], studio: [Equipment]) -> Printer {
  var inks = inks_of(colors)
  base_parts = inks.sum(ink => ink.parts).ceil_div(4)
  inks.insert(0, Ink { name: "clear", parts: base_parts, tolerance: 200, is_base: true })
  Printer(inks, scales_of(studio, [:exact; 3]))
}

fn inks_of(colors: [Color]) -> List<Ink> {
  List.filled_by(colors.size, at => {
    Ink {
      name: "ink{at}",
      parts: colors[at].parts.value(),
      tolerance: hundredths(colors[at].tolerance),
    }
  })
}

fn scales_of(studio: [Equipment], errors: [Roughness; 3]) -> List<Scale> {
  List.filled_by(studio.size, at => {
    step = max(studio[at].step * 10_000, 1_000)
    capacity = step * studio[at].steps_held.value() + step / 2
    error = min(step * errors[at].hundredths / 100, capacity - 1)
    Scale { name: "scale{at}", step, capacity, error }
  })
}

// One pour of a sheet goes over, by anything from a ten-thousandth of the batch to ten batches.
pub data Slip { pour: Count, size: Figure, is_noticed: Bool }
pub type Slips = List<Slip> where 1 <= it.size <= 3

// The odd micrograms keep the reading from being whole steps, except when the size is round.
pub fn Slip.weight(self, batch: Int) -> Int { batch * @size.value() / 10_000 + @size.value() % 10 }
