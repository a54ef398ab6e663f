import ./solutions { solved }

test "every wish in every valley can be met" {
  village = solved(Valley.all[each(0..Valley.all.size)])
  expect village.is_complete() and village.waiting().is_empty()
  expect village.wishes_met() == village.wish_count()
}
