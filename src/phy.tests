test "frames take as long as 802.11a says" {
  expect request_time == 52
  expect reply_time == 44
  expect data_time(1500, :mbit6) == 2064
  expect data_time(1500, :mbit54) == 248
  expect data_time(1, :mbit54) == 28
}

test "decibels become whole units" {
  expect power_of(0.0) == one_milliwatt
  expect power_of(-90.0) == 10_000
  expect power_of(-130.0) == 1
  expect power_of(-F64.infinity()) == 0
}

test "each rate needs its own margin over noise and interference together" {
  (rate, decibels) = each(
    (Rate.mbit6, 6.0),
    (Rate.mbit9, 8.0),
    (Rate.mbit12, 9.0),
    (Rate.mbit18, 11.0),
    (Rate.mbit24, 15.0),
    (Rate.mbit36, 18.0),
    (Rate.mbit48, 22.0),
    (Rate.mbit54, 24.0),
  )
  receiver = Receiver { noise: power_of(-80.0) / 2, hearing: power_of(-82.0) }
  interference = power_of(-80.0) / 2
  expect receiver.decodes(power_of(-79.99 + decibels), interference, rate)
  expect not receiver.decodes(power_of(-80.01 + decibels), interference, rate)
}

test "a signal too weak to hear isn't decoded, even in silence" {
  receiver = Receiver { noise: power_of(-110.0), hearing: power_of(-82.0) }
  expect receiver.decodes(receiver.hearing, 0, :mbit6)
  expect not receiver.decodes(receiver.hearing - 1, 0, :mbit6)
}
