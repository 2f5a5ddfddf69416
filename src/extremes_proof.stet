// Why no way that the errors can fall takes a share past the extremes.
part of extremes

spec fn least_of(amounts: [Amount]) -> Int { amounts.sum(amount => amount.shown - amount.under) }

spec fn most_of(amounts: [Amount]) -> Int { amounts.sum(amount => amount.shown + amount.over) }

// The most that the pours' ink can exceed `part / whole` of their weight by, times `whole`.
spec fn excess(pours: [Pour], part: Int, whole: Int) -> Fraction {
  last = pours.last() else return Fraction { numerator: 0, denominator: 1 }
  excess(pours[..pours.size - 1], part, whole).plus(excess_of(last, part, whole))
}

spec fn excess_of(pour: Pour, part: Int, whole: Int) -> Fraction {
  lead = pour.strength.part.value() * whole - part * pour.strength.whole.value()
  Fraction {
    numerator: lead * if lead > 0 { pour.weight.most } else { pour.weight.least },
    denominator: pour.strength.whole.value(),
  }
}

spec fn is_strongest(part: Int, whole: Int, premix: Premix, at: Int) -> Bool {
  own = premix.weights.get(at) else return false
  ink = own.shown + own.over
  rest = least_of(premix.weights) - (own.shown - own.under)
  if ink == 0 {
    part == 0 and whole == 1
  } else {
    rest >= 0 and part == ink and whole == ink + rest
  }
}

spec fn is_weakest(part: Int, whole: Int, premix: Premix, at: Int) -> Bool {
  own = premix.weights.get(at) else return false
  ink = own.shown - own.under
  rest = most_of(premix.weights) - (own.shown + own.over)
  if rest == 0 { return part == 1 and whole == 1 }
  if ink == 0 { part == 0 and whole == 1 } else { rest > 0 and part == ink and whole == ink + rest }
}

spec fn is_dose_of(pour: Pour, premix: Premix, at: Int, sign: Int) -> Bool {
  part = pour.strength.part.value()
  whole = pour.strength.whole.value()
  whole > 0
    and pour.weight.least == premix.drawn.shown - premix.drawn.under
    and pour.weight.most == premix.drawn.shown + premix.drawn.over
    and if sign > 0 {
      is_strongest(part, whole, premix, at)
    } else {
      is_weakest(-part, whole, premix, at)
    }
}

spec fn are_pours_of(pours: [Pour], pot: Pot, at: Int, sign: Int) -> Bool {
  own = pot.direct.get(at) else return false
  pours.size == 2 + pot.premixes.size
    and pours[0].weight.least == own.shown - own.under
    and pours[0].weight.most == own.shown + own.over
    and pours[0].strength.part.value() == sign
    and pours[0].strength.whole.value() == 1
    and pours[1].weight.least == least_of(pot.direct) - pours[0].weight.least
    and pours[1].weight.most == most_of(pot.direct) - pours[0].weight.most
    and pours[1].strength.part.value() == 0
    and pours[1].strength.whole.value() == 1
    and every cup, premix in pot.premixes { is_dose_of(pours[2 + cup], premix, at, sign) }
}

// The true ink and weight of these pours are within their excess.
spec fn is_within_excess(
  pours: [Pour],
  part: Int,
  whole: Int,
  ink: Int,
  weight: Int,
  scale: Int,
) -> Bool {
  most = excess(pours, part, whole)
  most.denominator > 0
    and (ink * whole - part * weight) * most.denominator <= most.numerator * scale
}

spec fn may_be(pour: Pour, ink: Int, weight: Int, scale: Int) -> Bool {
  pour.strength.whole.value() > 0
    and pour.weight.least * scale <= weight <= pour.weight.most * scale
    and ink * pour.strength.whole.value() <= weight * pour.strength.part.value()
}

proof fn no_truth_is_above(
  pot: Pot,
  at: Int,
  sign: Int,
  pours: [Pour],
  part: Int,
  whole: Int,
  fallen: Truth,
) {
  require (sign == 1 or sign == -1) and are_pours_of(pours, pot, at, sign) and fallen.could_be(pot)
  require whole > 0 and excess(pours, part, whole).numerator <= 0
  claim sign * fallen.content(at) * whole <= part * fallen.weight()

  cups_add_up(pot, at, sign, pours, part, whole, fallen, fallen.cups.size)
}

proof fn cups_add_up(
  pot: Pot,
  at: Int,
  sign: Int,
  pours: [Pour],
  part: Int,
  whole: Int,
  fallen: Truth,
  count: Int,
) {
  require (sign == 1 or sign == -1) and are_pours_of(pours, pot, at, sign) and fallen.could_be(pot)
  require whole > 0 and 0 <= count <= fallen.cups.size
  claim is_within_excess(
    pours[..2 + count],
    part,
    whole,
    sign * (fallen.direct[at] + fallen.cups[..count].sum(cup => cup.brought.get(at) else 0)),
    fallen.direct.sum() + fallen.cups[..count].sum(cup => cup.dose),
    fallen.scale,
  )
  decreases count

  scale = fallen.scale
  own = fallen.direct[at]
  if count == 0 {
    rest_is_in_range(pot.direct, fallen.direct, at, scale)
    pour_adds(pours, 0, part, whole, 0, 0, sign * own, own, scale)
    pour_adds(pours, 1, part, whole, sign * own, own, 0, fallen.direct.sum() - own, scale)
  } else {
    earlier = fallen.cups[..count - 1]
    last = fallen.cups[count - 1]
    cups_add_up(pot, at, sign, pours, part, whole, fallen, count - 1)
    dose_may_be(pours[1 + count], pot.premixes[count - 1], at, sign, last, scale)
    pour_adds(
      pours,
      1 + count,
      part,
      whole,
      sign * (own + earlier.sum(cup => cup.brought.get(at) else 0)),
      fallen.direct.sum() + earlier.sum(cup => cup.dose),
      sign * (last.brought.get(at) else 0),
      last.dose,
      scale,
    )
  }
}

proof fn pour_adds(
  pours: [Pour],
  done: Int,
  part: Int,
  whole: Int,
  ink: Int,
  weight: Int,
  more_ink: Int,
  more_weight: Int,
  scale: Int,
) {
  require 0 <= done < pours.size and whole > 0
  require is_within_excess(pours[..done], part, whole, ink, weight, scale)
  require may_be(pours[done], more_ink, more_weight, scale)
  claim is_within_excess(
    pours[..done + 1],
    part,
    whole,
    ink + more_ink,
    weight + more_weight,
    scale,
  )

  own = excess_of(pours[done], part, whole)
  pour_is_within(pours[done], part, whole, more_ink, more_weight, scale)
  limits_add(
    excess(pours[..done], part, whole),
    own,
    ink * whole - part * weight,
    more_ink * whole - part * more_weight,
    scale,
  )
}

proof fn pour_is_within(pour: Pour, part: Int, whole: Int, ink: Int, weight: Int, scale: Int) {
  require whole > 0 and may_be(pour, ink, weight, scale)

  spec most = excess_of(pour, part, whole)
  claim (ink * whole - part * weight) * most.denominator <= most.numerator * scale

  lead = pour.strength.part.value() * whole - part * pour.strength.whole.value()
  if lead > 0 {
    prove lead * weight <= lead * (pour.weight.most * scale)
  } else {
    prove lead * weight <= lead * (pour.weight.least * scale)
  }
}

proof fn limits_add(a: Fraction, b: Fraction, x: Int, y: Int, scale: Int) {
  require a.denominator > 0 and b.denominator > 0
  require x * a.denominator <= a.numerator * scale and y * b.denominator <= b.numerator * scale
  claim a.plus(b).denominator > 0 and (x + y) * a.plus(b).denominator <= a.plus(b).numerator * scale
}

proof fn dose_may_be(pour: Pour, premix: Premix, at: Int, sign: Int, cup: TrueCup, scale: Int) {
  require (sign == 1 or sign == -1) and scale > 0
  require is_dose_of(pour, premix, at, sign) and cup.could_be(premix, scale)
  claim may_be(pour, sign * (cup.brought.get(at) else 0), cup.dose, scale)

  rest_is_in_range(premix.weights, cup.weights, at, scale)
  own = premix.weights[at]
  ink = cup.weights[at]
  rest = cup.weights.sum() - ink
  brought = cup.brought[at]
  if cup.dose > 0 {
    if sign > 0 {
      least_rest = least_of(premix.weights) - (own.shown - own.under)
      dose_is_no_stronger(brought, cup.dose, ink, rest, own.shown + own.over, least_rest, scale)
    } else {
      most_rest = most_of(premix.weights) - (own.shown + own.over)
      dose_is_no_stronger(
        cup.dose - brought,
        cup.dose,
        rest,
        ink,
        most_rest,
        own.shown - own.under,
        scale,
      )
    }
  }
}

proof fn dose_is_no_stronger(
  brought: Int,
  dose: Int,
  ink: Int,
  rest: Int,
  most_ink: Int,
  least_rest: Int,
  scale: Int,
) {
  require dose > 0 and ink + rest > 0 and brought * (ink + rest) == dose * ink
  require scale > 0 and 0 <= ink <= most_ink * scale and 0 <= least_rest * scale <= rest
  claim brought * (most_ink + least_rest) <= dose * most_ink
  claim if most_ink == 0 { brought == 0 }

  prove ink * least_rest <= most_ink * rest
}

proof fn rest_is_in_range(amounts: [Amount], weights: [Int], at: Int, scale: Int) {
  require scale > 0 and truth.may_all_weigh(amounts, weights, scale) and 0 <= at < amounts.size

  spec own = amounts[at]
  claim 0
    <= (least_of(amounts) - (own.shown - own.under)) * scale
    <= weights.sum() - weights[at]
    <= (most_of(amounts) - (own.shown + own.over)) * scale

  decreases amounts.size

  last = amounts.size - 1
  if at == last {
    sum_is_in_range(amounts[..last], weights[..last], scale)
  } else {
    rest_is_in_range(amounts[..last], weights[..last], at, scale)
  }
}

proof fn sum_is_in_range(amounts: [Amount], weights: [Int], scale: Int) {
  require scale > 0 and truth.may_all_weigh(amounts, weights, scale)
  claim 0 <= least_of(amounts) * scale <= weights.sum() <= most_of(amounts) * scale
  decreases amounts.size

  if amounts.size > 0 {
    last = amounts.size - 1
    sum_is_in_range(amounts[..last], weights[..last], scale)
  }
}

proof fn weight_is_not_negative(pot: Pot, fallen: Truth) {
  require fallen.could_be(pot)
  claim fallen.weight() >= 0
}

proof fn limit_widens(
  ink: Int,
  weight: Int,
  part: Int,
  whole: Int,
  wide_part: Int,
  wide_whole: Int,
) {
  require weight >= 0 and whole > 0 and wide_whole > 0
  require ink * whole <= part * weight and part * wide_whole <= wide_part * whole
  claim ink * wide_whole <= wide_part * weight
}
