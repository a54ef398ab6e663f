import test_tabs { BrowserTab, css, wait }
import ./helpers {
  end_day, is_in_sight, open_game, open_phone, save_elsewhere, show_cards, visit, wish_line,
}
import ./rules/families { Family, bound_for }
import ./rules/fixtures { with_house }
import ./rules/village { Village }

with test_tabs

const red_walls = wish_line("Walls at least half red")
const how_to_make_red = "For red, fire iron clay in the open kiln."

fn tips(tab: BrowserTab) -> List<Text> {
  wait(1s)
  tab.texts(css(".tip"))
}

// Expects this tip and no other, wholly in a window of this size.
fn expect_tip(tab: BrowserTab, text: Str, width: Int, height: Int) {
  expect tips(tab) == [text]
  tip = tab.bounding_box(css(".tip"))
  expect 0.0 <= tip.x and tip.x + tip.width <= F64(width)
  expect 0.0 <= tip.y and tip.y + tip.height <= F64(height)
}

fn expect_no_wish_covered(tab: BrowserTab) {
  tip = tab.bounding_box(css(".tip"))
  expect not tab.bounding_boxes(css(".wish")).any(box => box.overlaps(tip))
}

// Where each wish is on these families' cards, and what its tip should say.
fn lines_of(families: [Family]) -> List<(Text, Text)> {
  var lines = List<(Text, Text)>()
  for card, family in families {
    for line, wish in family.wishes {
      target = css("article:nth-child({card + 1}) .wish:nth-child({line + 1})")
      lines.push((target, how_to_meet(wish)))
    }
  }

  lines
}

test "a tap shows a wish's tip, and a tap elsewhere puts it away" {
  set_time_limit(120s)
  tab = open_phone(390, 800)
  for elsewhere in ["Dig for the sawdust pit", css(".cards h2"), css(".tally")] {
    tab.tap(red_walls)
    expect_tip(tab, how_to_make_red, 390, 800)
    tab.tap(elsewhere)
    expect tips(tab).is_empty()
  }
}

test "Tab shows the tip of each wish on a long road, where it covers no wish" {
  set_time_limit(120s)
  tab = open_game()
  tab.resize(1366, 768)
  visit(tab, "Valley 100")
  show_cards(tab, "Road (7)")
  tab.press("tab")
  for wish in bound_for(:numbered(100))[1..].flat_map(family => family.wishes) {
    tab.press("tab")
    expect_tip(tab, how_to_meet(wish), 1366, 768)
    expect_no_wish_covered(tab)
  }
}

type Asking = by_tap | by_tab | by_shift_tab

test "every kind of wish shows its tip, however it's asked for and whatever the window" {
  set_time_limit(120s)
  asking = each(Asking.by_tap, Asking.by_tab, Asking.by_shift_tab)
  (width, height) = each((320, 568), (844, 340))
  tab = if asking == :by_tap { open_phone(width, height) } else { open_game() }
  tab.resize(width, height)
  show_cards(tab, "Road (5)")
  var lines = lines_of(bound_for(:combe)[1..])
  if asking == :by_shift_tab { lines.reverse() }

  // The keys begin from here, and slide other wishes under the resting mouse.
  if asking != :by_tap { tab.click(lines[0].0) }
  for (target, advice) in lines[1..] {
    match asking {
      :by_tap => tab.tap(target)
      :by_tab => tab.press("tab")
      :by_shift_tab => tab.press("shift+tab")
    }

    expect_tip(tab, advice, width, height)
  }
}

test "a mouse's tip comes after a moment, and goes when it leaves, even after a click" {
  tab = open_game()
  tab.hover(red_walls)
  expect tab.count(css(".tip")) == 0 and tips(tab) == [how_to_make_red]
  expect tab.is_visible(how_to_make_red)
  if each(false, true) { tab.click(red_walls) }
  tab.hover(css("h1"))
  expect tips(tab).is_empty()
}

test "a tab's tip stays in the window as the page scrolls, and goes with Escape, the focus or its card" {
  set_time_limit(120s)
  tab = open_game()
  tab.resize(844, 340)

  // The key that puts the mouse's tip away brings the same one back.
  tab.hover(red_walls)
  wait(1s)
  tab.press_in(css(".cards"), "tab")
  expect_tip(tab, how_to_make_red, 844, 340)
  tab.scroll_by(css(".kiln-open"), 0.0, -1000.0)
  expect_tip(tab, how_to_make_red, 844, 340)
  match each("escape", "focus", "card") {
    "escape" => tab.press("escape")
    "focus" => tab.focus(css("canvas"))
    else => save_elsewhere(tab, Village(:saddle))
  }

  expect tips(tab).is_empty()
}

test "a tap on a view shows its tip, though the valley scrolls to what's in the way" {
  set_time_limit(120s)
  tab = open_game()
  tab.resize(390, 800)
  save_elsewhere(tab, with_house(20))
  tab.scroll_by(css(".stage"), 1000.0, 0.0)
  tab.tap(wish_line("A mountain view"))
  wait(1s)
  expect is_in_sight(tab, 7) and tab.has_text(css(".tip"), "above every wall and hill to its left")
}

fn expect_tips_clear_of_wishes(tab: BrowserTab, families: [Family]) {
  for (target, tip) in lines_of(families) {
    tab.hover(target)
    expect_tip(tab, tip, 1366, 768)
    expect_no_wish_covered(tab)
  }
}

test "each wish's tip is in the window, and covers no wish on any card" {
  set_time_limit(120s)
  tab = open_game()
  tab.resize(1366, 768)
  for _ in 0..2 { end_day(tab) }
  expect tab.count(css(".cards h2")) == 3
  expect_tips_clear_of_wishes(tab, bound_for(:combe)[..3])
  visit(tab, "Valley 100")
  show_cards(tab, "Road (7)")
  expect_tips_clear_of_wishes(tab, bound_for(:numbered(100))[1..])
}

test "the wishes and the help say that digging a hill away opens no view" {
  tab = open_game()
  end_day(tab)
  for (wish, side) in [("A mountain view", "left"), ("A sea view", "right")] {
    advice = "The house's top block must be above every wall and hill to its {side}. "
      + "Digging a hill away opens no view, since it still stands behind the pit."
    tab.hover(wish_line(wish))
    wait(1s)
    expect tab.is_visible(advice)
    tab.click("How to play")
    expect tab.has_text(css("dialog"), "{wish}. {advice}")
    tab.click("Back to the clay")
  }
}

test "the cellar's tip and the help say what ground is too low" {
  low = "Ground is too low for a cellar where the block below its grass is under the waterline."
  tab = open_game()
  end_day(tab)
  tab.hover(wish_line("A cellar"))
  wait(1s)
  expect tab.has_text(css(".tip"), low)
  tab.click("How to play")
  expect tab.has_text(css("dialog"), low)
}
