// Whether a fly is in the air. Only `update` can change that, so no fly gets round its limit.

// A temperature, in tenths of a degree Celsius.
pub type Warmth = Int where -1_000 <= it <= 1_000

// The coldest air that a fly can take off in, which is from 8 to 13 °C.
pub const lowest_limit = 80
pub const highest_limit = 130
pub type Limit = Int where lowest_limit <= it <= highest_limit

// Working muscles make heat, so a fly that's already up can bear air this much below its limit.
pub const muscle_heat = 10

pub type Wings { pub readonly limit: Limit, pub readonly is_aloft: Bool = false }

// The rule, for the claims of all that holds wings: from `was` to `now`, in air of this warmth, the
// limit hasn't changed, and the fly hasn't taken off below it.
pub spec fn keeps_limit(was: Wings, now: Wings, warmth: Warmth) -> Bool {
  now.limit == was.limit and (was.is_aloft or not now.is_aloft or warmth >= was.limit)
}

pub fn Wings.new(limit: Limit) -> Wings {
  claim result.limit == limit and not result.is_aloft

  Wings { limit }
}

pub fn Wings.update(edit self, warmth: Warmth, wants_to_fly: Bool) {
  claim @limit == old @limit

  // No fly takes off below its limit, and none stays up once it's chilled.
  claim if not old @is_aloft { @is_aloft == (wants_to_fly and warmth >= @limit) }
  claim if old @is_aloft {
    @is_aloft == (wants_to_fly and warmth >= @limit - muscle_heat)
  }

  // No fly at all takes off below 8 °C or stays up below 7, and any that wants to flies at 13.
  claim if @is_aloft {
    warmth >= (if old @is_aloft { 70 } else { 80 })
  }

  claim if wants_to_fly and warmth >= 130 { @is_aloft }

  needed = if @is_aloft { @limit - muscle_heat } else { @limit }
  @is_aloft = wants_to_fly and warmth >= needed
}

test "a fly takes off at its limit, and comes down a degree below it" {
  var wings = Wings.new(90), seen = List<Bool>()
  for warmth in [89, 90, 80, 79, 85, 90] {
    wings.update(warmth, true)
    seen.push(wings.is_aloft)
  }

  expect seen == [false, true, true, false, false, true]
}
