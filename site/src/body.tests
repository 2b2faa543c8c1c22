fn bitten(energy: Energy, bites: u8) -> Body {
  var body = Body.new(energy)
  for _ in 0..bites { body.suffer_bite(0) }
  body.decide()
  body
}

test "the same bites drive off a fed deer, and not a hungry one" {
  expect bitten(9_000, 6).urge == :shelter
  expect bitten(5_000, 6).urge == :graze
}

test "a full deer puts up with one bite, and not with two" {
  expect bitten(full, 1).urge == :graze
  expect bitten(full, 2).urge == :shelter
}

test "the mark on the sting bar depends on what the deer is doing, and a starving one has none" {
  expect bitten(7_000, 7).urge == :graze and bitten(7_000, 7).bearable() == 3_600
  expect bitten(7_000, 8).urge == :shelter and bitten(7_000, 8).bearable() == 1_500
  expect bitten(1_001, 0).bearable() == 9_599 and bitten(1_000, 0).bearable() is none
}

test "a starving deer grazes through any number of bites" {
  var body = bitten(9_000, 200)
  expect body.urge == :shelter
  body.live(0, 8_000)
  body.decide()
  expect body.urge == :graze
}

test "a sheltering deer stays a while, and goes back as the sting fades" {
  var body = bitten(8_000, 8), moments = 0
  while body.urge == :shelter {
    body.live(0, 30)
    body.decide()
    moments += 1
  }

  // By then the sting has faded from 4,000 to about 1,440, and the hunger has grown to 2,900.
  expect moments == 30
}

test "half of the worst sting is left after ten seconds, some after a minute, and none after 95 seconds" {
  var body = bitten(full, 20), left = List<Int>()
  for _ in 0..190 {
    body.live(0, 0)
    left.push(body.sting)
  }

  expect 5_000 < left[19] < 5_100 and left[119] > 0 and left[189] == 0
}
