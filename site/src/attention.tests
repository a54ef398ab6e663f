import test_tabs { BrowserTab, css, wait }
import ./helpers {
  is_in_sight, open_game, open_village, pixel_of, save_elsewhere, show_cards, wish_line,
}
import ./rules/fixtures { build_house, row, with_fired, with_house }
import ./rules/village { Village }

with test_tabs

const mountains = wish_line("A mountain view")
const sea = wish_line("A sea view")

// The columns whose red wash shows at the bedrock, where nothing else changes.
fn marked(tab: BrowserTab, plain: [Int]) -> List<Int> {
  now = greens(tab)
  row(0, 26).filter(column => now[column] != plain[column])
}

fn greens(tab: BrowserTab) -> List<Int> {
  wait(1s)
  ((west, y), (east, _)) = (pixel_of(tab, 0.5, 0.5), pixel_of(tab, 1.5, 0.5))
  List.filled_by(26, column => tab.color_at(css("canvas"), west + (east - west) * F64(column), y).g)
}

const first_eight: List<Int> = [0, 1, 2, 3, 4, 5, 6, 7]

test "pointing at an unmet view marks just the columns in its way, dug or not" {
  set_time_limit(120s)
  tab = open_game()
  plain = greens(tab)
  tab.hover(sea)
  expect marked(tab, plain).is_empty()
  save_elsewhere(tab, with_house(20))
  tab.hover(mountains)
  expect marked(tab, plain) == first_eight
  for elsewhere in [sea, wish_line("A cellar"), css("h1")] {
    tab.hover(mountains)
    tab.hover(elsewhere)
    expect marked(tab, plain).is_empty()
  }
}

test "tabbing to a view marks them too, and the latest of the mouse and the keys decides" {
  set_time_limit(120s)
  tab = open_game()
  plain = greens(tab)
  save_elsewhere(tab, with_house(20))
  tab.hover(sea)
  tab.press_in(wish_line("Walls at least half black"), "tab")
  expect marked(tab, plain) == first_eight
  tab.hover(css("h1"))
  tab.hover(sea)
  expect marked(tab, plain).is_empty()
  tab.hover(css("h1"))
  expect marked(tab, plain) == first_eight
  tab.press("tab")
  expect marked(tab, plain).is_empty()
}

test "on a phone, a tap marks them and brings them into sight" {
  set_time_limit(120s)
  tab = open_game()
  tab.resize(390, 800)
  plain = greens(tab)
  save_elsewhere(tab, with_house(20))
  tab.scroll_by(css(".stage"), 1000.0, 0.0)
  expect not is_in_sight(tab, 7)
  tab.tap(mountains)
  expect marked(tab, plain) == first_eight and is_in_sight(tab, 7)
  expect tab.bounding_box(css("canvas")).y > -50.0
}

test "the marks go with the card, and a settled family's show a neighbor's wall" {
  set_time_limit(120s)

  // The Ashbys live in No. 21, and a stack as high as their house stands between it and the sea.
  var village = with_fired(row(7, 13))
  build_house(edit village, 20)
  village.end_day()
  for _ in 0..2 { village.play(:lay(24, :red)) }
  tab = open_game()
  plain = greens(tab)
  save_elsewhere(tab, village)
  show_cards(tab, "Settled (1 of 6)")
  tab.focus(sea)
  expect marked(tab, plain) == [24]

  // This puts the Ashbys back at the gate, with no house, and then in their home again.
  save_elsewhere(tab, Village(:combe))
  save_elsewhere(tab, village)
  expect marked(tab, plain).is_empty()
}

test "the marks follow a wish that slides under a resting mouse, but the tip stays with the focus" {
  set_time_limit(120s)
  tab = open_game()
  plain = greens(tab)
  save_elsewhere(tab, with_house(20))
  tab.press_in(wish_line("Walls at least half red"), "tab")
  tab.fire_event(mountains, "pointerenter")
  expect marked(tab, plain) == first_eight
  expect tab.has_text(css(".tip"), "above every wall and hill to its right")
}

test "a change of valley takes the marks away, but leaves the tip of a wish that's still there" {
  set_time_limit(120s)

  // In both valleys, the second family wishes for a mountain view, which this house lacks.
  elsewhere = with_house(16, valley: :numbered(66))
  tab = open_village(elsewhere)
  plain = greens(tab)
  save_elsewhere(tab, with_house(20))
  tab.press_in(wish_line("Walls at least half black"), "tab")
  save_elsewhere(tab, elsewhere)
  expect marked(tab, plain).is_empty()
  expect tab.has_text(css(".tip"), "above every wall and hill to its left")
  tab.hover(mountains)
  expect marked(tab, plain) == first_eight
}
