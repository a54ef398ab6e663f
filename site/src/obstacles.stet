// What's in the way of a view that a family wishes for.
import ./rules/houses { in_the_way }
import ./rules/span { Span }
import ./rules/village { Village }
import ./rules/wishes { Wish }

// The columns to mark. `family` is a position in the valley's list of families.
pub fn blocking(village: Village, family: Int, wish: Wish) -> List<Int> {
  :view_of(sight) = wish else return []
  in_the_way(village.works, plot_judged(village, family) else return [], sight)
}

// The house that a family's card is judged by.
fn plot_judged(village: Village, family: Int) -> Span? {
  if village.homes.first_where(it => it.family == family) is some(home) { return home.plot }
  viewing = try village.viewings().first_where(it => it.family == family)
  viewing.house?.plot
}
