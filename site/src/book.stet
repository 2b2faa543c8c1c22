// The book of years: what each one brought the herd.
import fields
import ./energy { Census }
import ./herd

// `bites`, `born` and `died` count this year alone, and `deer` is how many were alive at its end.
pub data Year { number: Int, bites: Int, born: Int, died: Int, deer: Int }
pub Year is fields.Fields

// `finished` has the oldest year first, and `at_turn` is the census that the last of them ended on.
pub type Book {
  pub readonly finished: List<Year> = [],
  at_turn: Census = Census { bites: 0, living: herd.opening_count, dead: 0 },
}
  claim adds_up(@finished)
  claim @at_turn.living == deer_before(@finished, @finished.size)
  claim @at_turn.bites == @finished.sum(year => year.bites)
  claim @at_turn.dead == @finished.sum(year => year.died)
  claim @at_turn.living + @at_turn.dead == 84 + @finished.sum(year => year.born)
  // A finished row never changes.
  claim every method { keeps_rows(old @finished, @finished) }

// The years run on from 1, and each one's deer are the year before's, plus the born, less the dead.
pub spec fn adds_up(years: [Year]) -> Bool {
  every k, year in years {
    year.number == k + 1 and year.deer == deer_before(years, k) + year.born - year.died
  }
}

spec fn deer_before(years: [Year], k: Int) -> Int {
  if k == 0 { 84 } else { years[k - 1].deer }
}

pub spec fn keeps_rows(was: [Year], now: [Year]) -> Bool {
  now.size >= was.size and every k, year in was { now[k] == year }
}

pub fn Book.new() -> Book { Book {} }

// The year that's going on, so far.
fn Book.current(self, now: Census) -> Year {
  died = now.dead - @at_turn.dead
  Year {
    number: @finished.size + 1,
    bites: now.bites - @at_turn.bites,
    born: now.living + died - @at_turn.living,
    died,
    deer: now.living,
  }
}

// Every year since the opening, with the current one last.
pub fn Book.years(self, now: Census) -> List<Year> {
  claim result.size == @finished.size + 1 and keeps_rows(@finished, result) and adds_up(result)
  claim result[@finished.size].deer == now.living
  claim result.sum(year => year.bites) == now.bites
  claim result.sum(year => year.died) == now.dead
  claim result.sum(year => year.born) == now.living + now.dead - 84

  @finished + [@current(now)]
}

pub fn Book.finish_year(edit self, now: Census) {
  claim @finished == (old self).years(now)

  @finished.push(@current(now))
  @at_turn = now
}

test "each row counts its own year, and the current one keeps up" {
  var book = Book.new()
  expect book.years(Census { bites: 0, living: 84, dead: 0 })
    == [Year { number: 1, bites: 0, born: 0, died: 0, deer: 84 }]

  book.finish_year(Census { bites: 500, living: 82, dead: 2 })
  first = Year { number: 1, bites: 500, born: 0, died: 2, deer: 82 }
  expect book.years(Census { bites: 500, living: 82, dead: 2 })
    == [first, Year { number: 2, bites: 0, born: 0, died: 0, deer: 82 }]
  expect book.years(Census { bites: 800, living: 107, dead: 7 })
    == [first, Year { number: 2, bites: 300, born: 30, died: 5, deer: 107 }]
}
