// The cards of the empty houses, and the buttons that move them.
import ./card { Card }
import ./game
import ./pointer
import ./rules/clay { Color }
import ./rules/houses { House }
import ./rules/lineup { line_up }
import ./rules/moving { Way }
import ./rules/span { Span }
import ./rules/valley { Spot }
import ./saving/villages
import ./swatches { Brick }
import ./wish_words { address, label_of }

pub live vacant = game.village.vacant_houses()

// A press on a house's button holds every card in its place, until the tab is next opened.
var held_places: List<Spot> = []
live places = line_up(@held_places, @vacant.map(house => cornerstone(house)))

pub fn release_places() { @held_places.clear() }

task start_afresh {
  restart on villages.valley

  release_places()
}

// A house is known by where its first block was dug, which stays the same as it's moved.
fn cornerstone(house: House) -> Spot { game.village.works.walls[house.plot.from][0].origin }

pub view Vacant() {
  if @vacant.is_empty() {
    <p class="muted">
      "There are none. A house is at least two blocks wide and two high, on level grass."
    </p>
  } else {
    for stone in @places key stone {
      if @vacant.first_where(it => cornerstone(it) == stone) is some(house) {
        <HouseCard house={house}/>
      } else {
        <p class="gap dashed">"No longer an empty house."</p>
      }
    }
  }
}

view HouseCard(house: House) {
  <Card class="house" title={address(house.plot)} note="{house.storeys} storeys">
    <ul>
      for color in Color.all {
        count = house.colors.count(each => each == color)
        if count > 0 { <li><Brick color={color}/>"{count} {color.name}"</li> }
      }
      for sight in house.sights { <li>{label_of(:view_of(sight))}</li> }
      if house.has_cellar { <li>{label_of(:cellar)}</li> }
    </ul>
    <MoveButtons house={house}/>
  </Card>
}

view MoveButtons(house: House) {
  <div class="moves" role="group" aria-label={address(house.plot)}>
    for way in Way.all {
      id: HtmlName = "move-{cornerstone(house).column}-{cornerstone(house).level}-{way.name}"
      <button id={id} class="small" on.click={press_move(event, id, house.plot, way)}>
        "Move {way.name}"
      </button>
    }
  </div>
}

fn press_move(event: PointerEvent, button_id: Str, plot: Span, way: Way) {
  @held_places = @places

  // What a mouse on the picture is pointing at would hide the reason for a refusal.
  pointer.leave()
  game.move_house(plot, way)

  // A key can press a button that's out of sight. One that's under a mouse or finger mustn't shift.
  if event.click_count == 0 { Window.scroll_into_view(button_id) }
}
