import ./solutions { solved }
import ./stars { stars_of }
import ./valley { valleys }

test "three stars can be won in every valley" {
  village = solved(valleys[each(0..valleys.size)])
  expect village.is_complete() and village.waiting().is_empty()
  expect village.wishes_met() == village.wish_count() and stars_of(village) == 3
}
