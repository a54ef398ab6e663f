// What's shown in place of the waiting families, once they all have homes.
import ./game
import ./postcard
import ./rules/hollows { cellars, lanes, ponds }
import ./rules/stars { most_stars, stars_of }
import ./rules/village { Village }
import ./star_words { next_star, star_row }

fn summary(village: Village) -> Text {
  works = village.works
  pond_count = ponds(works).size.with_noun("pond", "ponds")
  lane_count = lanes(works).size.with_noun("sunken lane", "sunken lanes")
  cellar_count = cellars(works).size.with_noun("cellar", "cellars")
  "{works.tally().walls} blocks of the ground now stand as walls, and the holes have become "
    + "{pond_count}, {lane_count} and {cellar_count}."
}

pub view Finale() {
  live valley = game.village.works.valley
  live unmet = game.village.wish_count() - game.village.wishes_met()
  live stars = stars_of(game.village)

  <article class="tile finale">
    <h2>
      "{@valley.title()} is a village "
      <span class="stars" role="img" aria-label="{@stars} of {most_stars} stars">
        {star_row(@stars)}
      </span>
    </h2>
    <p>{summary(game.village)}</p>
    <p>
      if @unmet == 0 {
        "Every wish is met."
      } else {
        "{@unmet.with_noun("wish is", "wishes are")} still unmet, and you can go on building."
      }
      " "<b class="next-star">{next_star(game.village)}</b>
    </p>
    <div class="row">
      <button on.click={postcard.download()}>"Keep a postcard"</button>
      if @valley.next() is some(next) {
        <button on.click={game.visit(next)}>"On to {next.title()}"</button>
      }
    </div>
  </article>
}
