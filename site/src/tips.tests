import test_tabs { BrowserTab, css, wait }
import ./helpers { open_game, open_phone, save_elsewhere, show_cards, visit, wish_line }
import ./rules/families { bound_for }
import ./rules/village { Village }

with test_tabs

const red_walls = wish_line("Walls at least half red")
const how_to_make_red = "For red, fire iron clay in the open kiln."

fn tips(tab: BrowserTab) -> List<Text> {
  wait(1s)
  tab.texts(css(".tip"))
}

// Expects this tip and no other, wholly in a window of this size.
fn expect_tip(tab: BrowserTab, text: Str, width: Int, height: Int) {
  expect tips(tab) == [text]
  tip = tab.bounding_box(css(".tip"))
  expect 0.0 <= tip.x and tip.x + tip.width <= F64(width)
  expect 0.0 <= tip.y and tip.y + tip.height <= F64(height)
}

test "a tap shows a wish's tip, and a tap elsewhere puts it away" {
  set_time_limit(120s)
  tab = open_phone(390, 800)
  for elsewhere in ["Dig for the sawdust pit", css(".cards h2"), css(".tally")] {
    tab.tap(red_walls)
    expect_tip(tab, how_to_make_red, 390, 800)
    tab.tap(elsewhere)
    expect tips(tab).is_empty()
  }
}

test "Tab shows the tip of each wish on a long road, where it covers no wish" {
  set_time_limit(120s)
  tab = open_game()
  tab.resize(1366, 768)
  visit(tab, "Valley 100")
  show_cards(tab, "Road (7)")
  tab.press("tab")
  for wish in bound_for(:numbered(100))[1..].flat_map(family => family.wishes) {
    tab.press("tab")
    expect_tip(tab, advice_on(wish), 1366, 768)
    tip = tab.bounding_box(css(".tip"))
    expect not tab.bounding_boxes(css(".wish")).any(box => box.overlaps(tip))
  }
}

type Asking = by_tap | by_tab | by_shift_tab

test "every kind of wish shows its tip, however it's asked for and whatever the window" {
  set_time_limit(120s)
  asking = each(Asking.by_tap, Asking.by_tab, Asking.by_shift_tab)
  (width, height) = each((320, 568), (844, 340))
  tab = if asking == :by_tap { open_phone(width, height) } else { open_game() }
  tab.resize(width, height)
  show_cards(tab, "Road (5)")
  var lines = List<(Text, Text)>()
  for card, family in bound_for(:combe)[1..] {
    for line, wish in family.wishes {
      target = css("article:nth-child({card + 1}) .wish:nth-child({line + 1})")
      lines.push((target, advice_on(wish)))
    }
  }

  if asking == :by_shift_tab { lines.reverse() }

  // The keys begin from here, and slide other wishes under the resting mouse.
  if asking != :by_tap { tab.click(lines[0].0) }
  for (target, advice) in lines[1..] {
    match asking {
      :by_tap => tab.tap(target)
      :by_tab => tab.press("tab")
      :by_shift_tab => tab.press("shift+tab")
    }

    expect_tip(tab, advice, width, height)
  }
}

test "a mouse's tip comes after a moment, and goes when it leaves, even after a click" {
  tab = open_game()
  tab.hover(red_walls)
  expect tab.count(css(".tip")) == 0 and tips(tab) == [how_to_make_red]
  if each(false, true) { tab.click(red_walls) }
  tab.hover(css("h1"))
  expect tips(tab).is_empty()
}

test "a tab's tip stays in the window as the page scrolls, and goes with Escape, the focus or its card" {
  set_time_limit(120s)
  tab = open_game()
  tab.resize(844, 340)

  // The key that puts the mouse's tip away brings the same one back.
  tab.hover(red_walls)
  wait(1s)
  tab.press_in(css(".cards"), "tab")
  expect_tip(tab, how_to_make_red, 844, 340)
  tab.scroll_by(css(".kiln-open"), 0.0, -1000.0)
  expect_tip(tab, how_to_make_red, 844, 340)
  match each("escape", "focus", "card") {
    "escape" => tab.press("escape")
    "focus" => tab.focus(css("canvas"))
    else => save_elsewhere(tab, Village(:saddle))
  }

  expect tips(tab).is_empty()
}
