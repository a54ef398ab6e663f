// What the page says about par and stars.
import ./rules/stars { Stars, blocks_dug, most_stars, par_of, stars_of }
import ./rules/valley { Valley }
import ./rules/village { Village }

pub fn star_row(stars: Stars) -> Text { "★".repeat(stars) + "☆".repeat(most_stars - stars) }

pub fn title_with_best(valley: Valley, best: Stars) -> Text {
  if best == 0 { valley.title() } else { "{valley.title()} {star_row(best)}" }
}

// What the village's next star takes.
pub fn next_star(village: Village) -> Text {
  par = par_of(village.works.valley)
  match stars_of(village) {
    0 => "The first star takes a home for every family."
    1 => "The second star takes meeting every wish."
    2 =>
      "The third star takes at most {par} blocks dug, and you've dug {blocks_dug(village.works)}."
    else => "You kept to the par of {par}, and have all three stars."
  }
}
