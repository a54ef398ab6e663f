// A narrow window shows only part of the valley, and this picks which.
import page
import ./picture/camera { Camera }

fn canvas() -> page.Rect {
  page.rect("#stage canvas") else panic("the canvas is always drawn")
}

fn stage() -> page.Rect { page.rect("#stage") else panic("the stage is always drawn") }
fn camera() -> Camera { Camera { width: canvas().width, height: canvas().height } }

pub fn center_on(column: Int) { scroll_to(camera().x_of(column) - stage().width / 2.0) }

// Brings the middle one of these columns into sight, if none of them is.
pub fn reveal_any(columns: [Int]) {
  middle = columns.get(columns.size / 2) else return
  west = stage().x - canvas().x
  if not columns.any(column => 0.0 <= camera().x_of(column) - west <= stage().width) {
    center_on(middle)
  }
}

fn scroll_to(x: F64) { Window.scroll("stage", x.to_int_clamped(), 0) }

// On a phone the yard would crowd out the village. This scrolls it away now, and again whenever
// the window becomes that narrow.
pub fn skip_yard_on_phones() {
  var was_narrow = false
  loop {
    is_narrow = Window.matches_media("(width < 36rem)")
    if is_narrow and not was_narrow { scroll_to(camera().x_of(0) - camera().scale() / 2.0) }
    was_narrow = is_narrow
    await Window.wait_for(["resize"])
  }
}
