// Whether a fly is in the air. Only `update` can change that, so no fly gets round its limit.

// A temperature, in tenths of a degree Celsius.
pub type Warmth = Int where -1_000 <= it <= 1_000

// Working muscles make heat, so a fly that's already up can bear air this much below its limit.
pub const muscle_heat = 10

pub type Wings { pub readonly limit: Warmth, pub readonly is_aloft: Bool = false }

pub fn Wings.new(limit: Warmth) -> Wings {
  claim result.limit == limit and not result.is_aloft

  Wings { limit }
}

pub fn Wings.update(edit self, warmth: Warmth, wants_to_fly: Bool) {
  claim @limit == old @limit

  // No fly takes off below its limit, and none stays up once it's chilled.
  claim if not old @is_aloft { @is_aloft == (wants_to_fly and warmth >= @limit) }
  claim if old @is_aloft {
    @is_aloft == (wants_to_fly and warmth >= @limit - muscle_heat)
  }

  needed = if @is_aloft { @limit - muscle_heat } else { @limit }
  @is_aloft = wants_to_fly and warmth >= needed
}

test "a fly takes off at its limit, and comes down a degree below it" {
  var wings = Wings.new(90), seen = List<Bool>()
  for warmth in [89, 90, 80, 79, 85, 90] {
    wings.update(warmth, true)
    seen.push(wings.is_aloft)
  }

  expect seen == [false, true, true, false, false, true]
}
