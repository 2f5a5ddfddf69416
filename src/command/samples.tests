// The balances and recipes that several tests share. The studios and the green are README.md's.

pub const studio = "bench: step 1 g capacity 3000 g\nfine: step 0.1 g capacity 300 g\n"
pub const bench_only = "bench: step 1 g capacity 3000 g\n"
pub const fine_only = "fine: step 0.1 g capacity 300 g\n"
pub const real_bench = "bench: step 1 g capacity 3000 g error 1 g\n"
pub const real_studio = "{real_bench}fine: step 0.1 g capacity 300 g error 0.05 g\n"
pub const real_fine = "fine: step 0.1 g capacity 2000 g error 0.05 g\n"
pub const orange = "żółć: 2 within 1%\nczerwień: 1 within 0,5%\n"

pub const green = """
  # Poster green
  clear base: 55 within 2% base
  żółć: 38 within 1%
  błękit: 6.985 within 1%
  czerń: 0.015 within 2%
  """

pub const green_cup = "[premix 1]\nclear base: 9.9 g\nczerń: 0.1 g\n"
pub const gray = "clear base: 99.95 within 1% base\nblack: 0.05 within 5%\n"
pub const purple = "red: 1 within 2%\nblue: 1 within 2%\n"
