// When a rescue draws on a cup that was made earlier.
import ../planner { solve }
import ../quantity { gram }
import ./jobs { amounts, gray, rescue, summary }

test "a rescue draws on what's left of a premix, if that's enough" {
  poured = "[cup]\nblack: 1\nbase: 9\n[pot]\ncup: 3\nbase: "
  expect summary(rescue(gray, "{poured}196")) == " | 3 | 0 0"
  expect summary(rescue(gray, "{poured}392")) == "2 18 | 0 9 | 0 0"
}

// Each 100 g of this batch takes just 1 g of a 1 in 10 premix.
test "a cup gives a dose just if that leaves a tenth of it, however much was drawn before" {
  black = each(1, 2, 3)
  made = 10 * black
  inks = "black: 0.1 within 0%\nbase: 99.9 within 0% base"
  for drawn in 0..=made {
    for dose in 1..=9 {
      file = "[cup]\nblack: {black}\nbase: {made - black}\n[pot]\ncup: {drawn}"
      job = rescue(inks, file, batch: 100 * (drawn + dose) * gram)
      leaves_a_tenth = made - drawn - dose >= black
      expect amounts(solve(job).doses) == if leaves_a_tenth { "{dose}" } else { "0 {dose}" }
    }
  }
}

test "a tenth that's between two micrograms is left whole" {
  poured = "[cup]\nblack: 1\nbase: 9.000001\n[pot]\nbase: 291\ncup: "
  expect summary(rescue(gray, "{poured}6")) == " | 3 | 0 0"
  expect summary(rescue(gray, "{poured}6.000001")) == "1 9 | 0 3 | 0 0"
}

test "a cup that I've already scraped doesn't stop a rescue that needs none of it" {
  poured = "[cup]\nblack: 0.3\nbase: 2.7\n[pot]\ncup: 3\nbase: "
  expect summary(rescue(gray, "{poured}90")) == " | 0 | 0 7"
  expect summary(rescue(gray, "{poured}97")) == " | 0 | 0 0"
}

test "a premix that was overpoured is used at its real strength" {
  expect summary(rescue(gray, "[cup]\nblack: 3\nbase: 17\n[pot]")) == " | 2 | 0 98"
}

test "a cup is passed over if it has another color, or too much base" {
  inks = "black: 0.3 within 1%\nbase: 9.7 within 1% base\nred: 90 within 1%"
  cup = each("black: 1\nbase: 8\nred: 1", "black: 1\nbase: 99")
  expect summary(rescue(inks, "[cup]\n{cup}\n[pot]")) == "1 9 0 | 0 3 | 0 7 90"
}

test "the premix that replaces a weak cup is 1 in 10, like any new one" {
  inks = "black: 0.5 within 1%\nbase: 9.5 within 1% base\nred: 90 within 1%"
  expect summary(rescue(inks, "[cup]\nblack: 1\nbase: 99\n[pot]")) == "1 9 0 | 0 5 | 0 5 90"
}

test "a rescue draws the last fraction of a step from a cup that was made for it" {
  inks = "black: 2.5 within 1%\nbase: 1.5 within 1% base\nred: 96 within 1%"
  expect summary(rescue(inks, "[cup]\nblack: 1\nbase: 1\n[pot]\nred: 96.5")) == " | 1 | 2 1 0"
}

test "a weak cup doesn't keep a good one from being used" {
  inks = "black: 0.3 within 1%\nblue: 0.2 within 1%\nbase: 9.5 within 1% base\nred: 90 within 1%"
  cups = "[weak]\nblack: 1\nbase: 99\n[blue cup]\nblue: 1\nbase: 9"
  expect summary(rescue(inks, "{cups}\n[pot]")) == "1 0 9 0 | 0 2 3 | 0 0 5 90"
  expect summary(rescue(inks, "{cups}\n[strong]\nblack: 1\nbase: 9\n[pot]"))
    == " | 0 2 3 | 0 0 5 90"
}

test "with errors, a rescue passes over a rough cup for one that's safe" {
  cups = "[rough]\nblack: 1 on b\nbase: 9 on b\n[good]\nblack: 10 on b\nbase: 90 on b\n[pot]"
  inks = "black: 0.3 within 3%\nbase: 99.7 within 1% base"
  expect summary(rescue(inks, cups, "b: step 0.1 capacity 500 error 0.05")) == " | 0 3 | 0 97"
}
