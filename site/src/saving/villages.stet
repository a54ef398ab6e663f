// Which valley is open, and each valley's village, kept in the browser.
//
// The main save has the named valleys' villages and the open one, and the shelf has the numbered
// valleys'. So a village can have two copies, and the page takes the first of these that there is:
//
// 1. The main save's, if it's sound, even where the rest of that save is damaged. It's written
//    before the shelf's, and stays until the shelf has it.
// 2. The shelf's, if it's sound. It's read when its valley is opened, or when the page starts there
//    with a damaged main save.
// 3. A new village.
//
// Between tabs, whatever is in the browser wins over what a tab was showing.
import storage
import ./best_stars
import ./loading
import ./notices
import ./shelf
import ../history
import ../rules/saved { Saved, read_whole }
import ../rules/valley { Valley }
import ../rules/village { Village }

const main_key = "potters-town"

// The page uses this for as long as it has no main save that can be read whole.
var stand_in = loading.rescue_main_save(Storage.get(:local, main_key) else "")

live main_save =
  storage.slot(main_key, @stand_in, from_text: read_whole, on.outside_change: catch_up())

pub live valley = @main_save.value.valley
pub live village = @main_save.value.village_in(@valley)

task start_up {
  if @main_save.is_unreadable { notices.report(:main_save) }

  // This has to be asked first, since a new best saves over those that can't be read.
  if best_stars.are_unreadable { notices.report(:bests) }
  credit_all()
}

// Undo mustn't erase what another tab has built, and a save that's been cleared mustn't come back.
fn catch_up() {
  history.forget()
  @stand_in = Saved {}
  credit_all()
}

// A village may have been saved before there were stars, or its best may have been lost.
fn credit_all() {
  for each in @main_save.value.villages { best_stars.credit(each) }
}

// A tab that has missed another's saves drops this change, and shows their village instead.
pub fn keep(changed: Village) {
  shown = copy @village
  if not @main_save.change(it => it.keep(shown, changed)) { return history.forget() }
  best_stars.credit(changed)

  // A tab from before there were numbered valleys would drop this village from the main save.
  if changed.works.valley is :numbered(_) { _ = shelf.put(changed) }
}

pub fn open(chosen: Valley) {
  shelved = loading.fetch_shelved(chosen)
  @main_save.change(it => it.open(chosen, shelved))
  history.forget()
  credit_all()

  // A village stays in the main save until the shelf has it, so a full browser loses none.
  for left in @main_save.value.left_to_shelve() {
    if shelf.put(left) { @main_save.change(it => it.let_go(left)) }
  }
}
