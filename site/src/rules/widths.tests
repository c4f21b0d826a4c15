// The ratings rest on these, so a change here changes what the adviser says of a saved study.
test "gaps from 5 to 40 have the stand-ins and the widths that they've always had" {
  expect stand_ins_for(5, 40).map(it => (it.width, it.weight)) == [
    (5.0025, 1.0123), (6.0817, 1.1982), (7.4965, 1.6583), (9.4087, 2.1589),
    (11.7912, 2.5919), (14.5613, 2.9315), (17.6188, 3.1650), (20.8531, 3.2839),
    (24.1469, 3.2839), (27.3812, 3.1650), (30.4387, 2.9315), (33.2088, 2.5919),
    (35.5913, 2.1589), (37.5035, 1.6583), (38.9183, 1.1982), (39.9975, 1.0123),
  ]
  expect widths_to_try(5, 40, 6) == [5.0, 6.0, 11.0, 22.0, 34.0, 40.0]
  expect widths_to_try(5, 40, 4) == [5.0, 9.0, 26.0, 40.0]
}

test "for other ranges too, the stand-ins add up each power as the whole widths do" {
  (narrowest, widest) = each((5, 40), (3, 45), (8, 32), (4, 50))
  stand_ins = stand_ins_for(narrowest, widest)
  for power in 0..32 {
    var plain = 0.0
    for width in narrowest..=widest { plain += F64(width).pow(F64(power)) }
    weighted = stand_ins.sum(it => it.weight * it.width.pow(F64(power)))
    expect (weighted / plain).is_near(1.0, 0.0002)
  }

  widths = widths_to_try(narrowest, widest, 6)
  expect widths.first() == F64(narrowest) and widths.last() == F64(widest)
}
