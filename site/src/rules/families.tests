import ./valley { valleys }

test "every family wishes for just one wall color, so the guide has an errand in every valley" {
  for valley in valleys {
    for each in bound_for(valley) {
      color = each.wall_color() else panic("the {each.name}s wish for none")
      expect each.wishes.filter(wish => wish is :walls(_)) == [Wish.walls(color)]
    }
  }
}
