// Finds the bars from the Booms. Here a beat is just a number, and the ear knows its time.

// This many evenly spaced Booms in a row give the bird a count, and this many change its mind.
const booms_to_find = 3
const booms_to_change = 4

// It drops the count once this many ones in a row have had no Boom.
const ones_to_miss = 2

// The beats in a bar.
pub type Bar = Int where 2 <= it <= 4

// `one` is the latest one that had a Boom, and the others are whole bars before and after it.
pub data Count { bar: Bar, one: Int }

// This is 0 for a one.
pub fn Count.beats_to_one(self, beat: Int) -> Int {
  claim 0 <= result < @bar and (beat + result - @one).floor_mod(@bar) == 0

  (@one - beat).floor_mod(@bar)
}

// `booms` has the latest beats that had a Boom, oldest first.
pub type Counter { pub readonly count: Count? = none, pub readonly booms: List<Int> = [] }
  claim @booms.size <= booms_to_change

pub fn Counter.new() -> Counter {
  claim result.count is none and result.booms.is_empty()

  Counter {}
}

pub fn Counter.hear_boom(edit self, beat: Int) {
  spec is_new = not (old @booms.last() is some(latest) and beat <= latest)
  claim if not is_new { identical(self, old self) }
  claim if is_new {
    @booms == (old @booms)[max(0, old @booms.size - 3)..] + [beat]
  }

  claim if is_new { is_counted(@count, old @count, @booms, beat) }

  // Two hands may strike the same beat.
  if @booms.last() is some(latest) and beat <= latest { return }
  @booms.push(beat)
  if @booms.size > booms_to_change { _ = @booms.remove(0) }

  needed = if @count is none { booms_to_find } else { booms_to_change }
  if even_spacing(@booms, needed) is some(bar) {
    @count = Count { bar, one: beat }
  } else if @count is some(count) and count.beats_to_one(beat) == 0 {
    @count = Count { ..count, one: beat }
  }
}

// Three even Booms give a count, and four change it. Otherwise the ones stay where they were.
spec fn is_counted(count: Count?, before: Count?, booms: [Int], beat: Int) -> Bool {
  gap = if booms.size >= 3 { beat - booms[booms.size - 2] } else { 0 }
  are_three_even = 2 <= gap <= 4 and booms[booms.size - 3] == beat - 2 * gap
  are_four_even = are_three_even and booms.size >= 4 and booms[booms.size - 4] == beat - 3 * gap
  if are_four_even or (are_three_even and before is none) {
    return count is some(found) and found.bar == gap and found.one == beat
  }

  held = before else return count is none
  one = if (beat - held.one).floor_mod(held.bar) == 0 { beat } else { held.one }
  count is some(kept) and kept.bar == held.bar and kept.one == one
}

// The beats between the last `needed` Booms, if they're evenly spaced and that makes a bar.
fn even_spacing(booms: [Int], needed: Int) -> Bar? {
  if booms.size < needed { return none }
  run = booms[booms.size - needed..]
  spacing = run[1] - run[0]
  for later in 2..needed {
    if run[later] - run[later - 1] != spacing { return none }
  }

  Bar.of(spacing)
}

// It's now too late for a Boom on this beat, or on any before it.
pub fn Counter.pass(edit self, beat: Int) {
  claim @booms == old @booms
  claim @count
    == if old @count is some(count) and beat < count.one + 2 * count.bar {
      some(count)
    } else {
      none
    }

  if @count is some(count) and beat >= count.one + ones_to_miss * count.bar { @count = none }
}
