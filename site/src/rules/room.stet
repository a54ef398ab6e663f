// How many more homes the grass has room for.
must only panic explicitly

import ./houses { narrowest_house }
import ./rulebook { is_layout, is_site }
import ./span { Span, is_west_to_east }
import ./valley { column_count }
import ./works { Works }

// As many plots as will fit side by side, outside those that are `taken`.
pub fn spare_plots(works: Works, taken: [Span]) -> List<Span> {
  claim is_layout(works, taken, result)
  claim every other: List<Span> {
    if is_layout(works, taken, other) { other.size <= result.size }
  }

  var plots = List<Span>(), from = 0
  while from + narrowest_house <= column_count {
    invariant 0 <= from <= column_count and every plot in plots { plot.to <= from }

    // Any site that has been passed over holds the east end of a plot that was picked.
    invariant every site: Span {
      if is_site(works, taken, site) and site.from < from { holds_an_end(site, plots) }
    }

    plot = Span { from, to: from + narrowest_house }
    if can_build_on(works, taken, plot) {
      plots.push(plot)
      from = plot.to
    } else {
      from += 1
    }
  }

  prove every other: List<Span> {
    if is_layout(works, taken, other) and not other.is_empty() { other.size <= plots.size }
  } by {
    stays_ahead(plots, other, other.size - 1)
  }

  plots
}

fn can_build_on(works: Works, taken: [Span], plot: Span) -> Bool {
  require 0 <= plot.from <= column_count - narrowest_house, plot.to == plot.from + narrowest_house
  claim result == is_site(works, taken, plot)

  not taken.any(home => home.overlaps(plot)) and works.is_level_grass(plot)
}

spec fn holds_an_end(site: Span, plots: [Span]) -> Bool {
  any plot in plots { site.from < plot.to <= site.to }
}

// If one of our plots ends in each plot of another layout, then that layout never gets ahead of
// ours.
proof fn stays_ahead(ours: [Span], other: [Span], at: Int) {
  require is_west_to_east(ours), is_west_to_east(other), 0 <= at < other.size
  require every plot in ours { plot.from < plot.to }
  require every site in other { holds_an_end(site, ours) }
  claim at < ours.size and ours[at].to <= other[at].to

  if at > 0 { stays_ahead(ours, other, at - 1) }
}
