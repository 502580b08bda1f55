// How large a day may be, so that a count with a few zeros too many can't use up the memory.
import random
import ./inexact
import ./program { Formula }
import ./script/source { Mistake, Place }

// Each is a total over all declarations.
pub table Cap | most: Size {
  travelers   | 2_000_000
  officers    | 100_000
  desks       | 100_000
}

// Works out a count, which is 1 if there's no formula. Returns none if there isn't room for that
// many more, even if it's too large to count.
pub fn Cap.draw_count(
  self,
  so_far: Size,
  formula: Formula?,
  least: Size,
  edit rng: random.Rng,
) -> Size? {
  claim if succeeds and result is some(count) { so_far + count <= @most }

  var count: Size = 1
  if formula is some(given) {
    count = try given.draw(edit rng, value => {
      if inexact.round(value.as_amount()) > F64(@most) { none } else { some(value.as_count(least)) }
    })
  }

  if count <= @most - so_far { count } else { none }
}

// Blames the declaration that has this name and place.
pub fn Cap.exceeded(self, name: Str, place: Place) -> Mistake {
  message = "{name} takes the day over its limit of {@most} {@name}"
  Mistake { place, message, is_in_value: true }
}
