// Ways to open, work and read the page, for all of its tests. rules/fixtures.tests has villages to
// open it on.
import json
import test_tabs { BrowserTab, css, open_blank_tab, open_tab, wait }
import ./rules/valley { Valley }
import ./rules/village { Village }

// Opening the page

pub fn open_game() -> BrowserTab {
  tab = open_tab("/")
  tab.set_frame_rate(2)
  tab
}

pub fn open_phone(width: Int, height: Int) -> BrowserTab {
  tab = open_blank_tab()
  tab.add_touch_screen()
  tab.resize(width, height)
  tab.visit("/")
  tab.set_frame_rate(2)
  tab
}

pub fn open_village(village: Village) -> BrowserTab {
  tab = open_game()
  save_elsewhere(tab, village)
  tab
}

// Day 2, with three red blocks in the open kiln and five black ones in the sawdust pit.
pub fn open_with_blocks() -> BrowserTab {
  tab = open_game()
  drag(tab, [(4, 6), (6, 6)])
  tab.click("Dig for the sawdust pit")
  drag(tab, [(8, 5), (12, 5)])
  end_day(tab)
  tab
}

// The save

// Saves a village and opens its valley, as another tab would. A frozen tab doesn't hear of that.
pub fn save_elsewhere(tab: BrowserTab, village: Village, is_heard: Bool = true) {
  saved = json.fill(`{"valley": ?, "villages": [?]}`, village.works.valley, village)
  tab.store(:local, "potters-town", saved, is_heard: is_heard)
}

pub fn main_save(tab: BrowserTab) -> Text {
  tab.stored(:local, "potters-town") else panic("nothing is saved")
}

// The picture

pub const red = (195, 55, 40)
pub const black = (43, 40, 46)

// Where a point of the valley is on the canvas. The valley is 32.5 blocks by 13.25, its middle is
// at column 11.25, and a quarter of a block of bedrock shows below it.
pub fn pixel_of(tab: BrowserTab, x: F64, y: F64) -> (F64, F64) {
  box = tab.bounding_box(css("canvas"))
  scale = min(box.width / 32.5, box.height / 13.25)
  (box.width / 2.0 + (x - 11.25) * scale, box.height - (y + 0.25) * scale)
}

pub fn is_in_sight(tab: BrowserTab, column: Int) -> Bool {
  (west, width) = (tab.bounding_box(css("canvas")).x, tab.bounding_box(css(".stage")).width)
  [column, column + 1].all(edge => 0.0 <= west + pixel_of(tab, F64(edge), 0.0).0 <= width)
}

// Whether the picture has about this red, green and blue at a point. Clay and bricks are mottled.
pub fn shows(tab: BrowserTab, x: F64, y: F64, color: (Int, Int, Int)) -> Bool {
  wait(1s)
  (across, down) = pixel_of(tab, x, y)
  seen = tab.color_at(css("canvas"), across, down)
  [seen.r - color.0, seen.g - color.1, seen.b - color.2].all(gap => gap.abs() <= 22)
}

pub fn point(tab: BrowserTab, column: Int, level: Int) {
  (x, y) = pixel_of(tab, F64(column) + 0.5, F64(level) + 0.5)
  tab.point_at(css("canvas"), x, y)
}

// Presses on the first (column, level), drags through the rest, and moves off the picture.
pub fn drag(tab: BrowserTab, spots: [(Int, Int)]) {
  for at, (column, level) in spots {
    point(tab, column, level)
    if at == 0 { tab.pointer_down() }
  }

  tab.pointer_up()
  tab.hover(css("h1"))
}

pub fn click(tab: BrowserTab, column: Int, level: Int) { drag(tab, [(column, level)]) }

// Clicks the top block of a column in this valley, which has to be open.
pub fn click_turf(tab: BrowserTab, valley: Valley, column: Int) {
  click(tab, column, valley.turf(column).level)
}

// Lays red and black blocks by turns on a column and the one east of it.
pub fn build(tab: BrowserTab, from: Int, colors: [Str]) {
  for at, color in colors {
    tab.click(
      "Build with {color} from the {if color == "red" { "open kiln" } else { "sawdust pit" }}"
    )
    click(tab, from + at % 2, 10)
  }
}

// The controls

pub fn end_day(tab: BrowserTab) {
  tab.click(css(".end-day"))
  wait(3s)
}

// Picks a valley, whatever stars are beside its title.
pub fn visit(tab: BrowserTab, title: Str) {
  label = tab.texts(css("option")).first_where(it => it == title or it.starts_with("{title} ★"))
  tab.type("Valley", label else panic("{title} isn't listed"))
}

pub fn start_over(tab: BrowserTab) {
  tab.click("Start over")
  tab.click("Level the village")
}

pub fn hold(tab: BrowserTab, key: Str, repeats: Int) {
  tab.key_down(key)
  for _ in 0..repeats { tab.key_repeat(key) }
  tab.key_up(key)
}

// Opens a tab of the cards, by its whole label, as in "Road (4)", or without its count.
pub fn show_cards(tab: BrowserTab, group: Str) {
  label = tab.texts(css("[role=tab]")).first_where(it => it.starts_with(group))
  tab.click(label else panic("{group} isn't a tab"))
}

pub fn wish_line(label: Str) -> Text { css(".wish", text: label) }

// What the page says

pub fn guide(tab: BrowserTab) -> Text { tab.texts(css(".guide")).join("") }
pub fn remark(tab: BrowserTab) -> Text { tab.texts(css(".remark"))[0] }
pub fn par(tab: BrowserTab) -> Text { tab.texts(css(".par"))[0] }
pub fn stars(tab: BrowserTab) -> Text { tab.texts(css(".stars")).join("") }
pub fn verdicts(tab: BrowserTab) -> List<Text> { tab.texts(css(".verdict")) }

// The blocks in the ground, in kilns and in walls, and the starting number.
pub fn tally(tab: BrowserTab) -> List<Int> {
  tab.texts(css(".tally b")).filter_map(it => it.to_int())
}

// Opens a valley, and counts the blocks that have been dug there.
pub fn dug_in(tab: BrowserTab, title: Str) -> Int {
  visit(tab, title)
  tally(tab)[3] - tally(tab)[0]
}
