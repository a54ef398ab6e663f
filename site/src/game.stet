// The game that's being played, and what the player has picked.
import widgets/toasts
import ./history { Undone }
import ./picture/tosses { Toss, seconds_in_air, toss_for }
import ./rules/aim { Choices }
import ./rules/clay { Color, Firing }
import ./rules/moving { Way }
import ./rules/span { Span }
import ./rules/valley { Valley }
import ./rules/village { Home, Move, Village }
import ./rules/works { Refusal }
import ./saving/villages
import ./wish_words { address }
import ./words { Remark }

const night_length = 2200ms

pub live village = villages.village
pub live is_night = end_day.running

// Why the latest move was refused, if it was.
pub var complaint: Remark? = none

// The kilns that had raw clay in them at the latest dusk.
pub var lit_kilns: List<Firing> = []

pub var in_flight: List<Toss> = []

var kiln = Firing.open
var picked_color = Color.red

// When the picked color runs out, another that's ready takes its place. Laying that picks it.
live ready_colors = @village.works.fired.map(block => block.color())

live color = if @ready_colors.has(@picked_color) {
  @picked_color
} else {
  @ready_colors.first() else @picked_color
}

pub live choices = Choices { kiln: @kiln, color: @color }

pub fn choose_kiln(chosen: Firing) { @kiln = chosen }
pub fn choose_color(chosen: Color) { @picked_color = chosen }

pub fn choose_next_color() {
  ready = Color.all.filter(each => @ready_colors.has(each))
  at = ready.find(@color) else return
  @picked_color = ready[(at + 1) % ready.size]
}

// The picture offers no move at night, so a press on it then has nothing to be refused.
pub fn play(move: Move) {
  if @is_night { return }
  next = attempt(it => it.play(move)) else return
  if move is :lay(_, laid) { @picked_color = laid }
  if toss_for(@village.works, move) is some(toss) { @in_flight.push(toss) }
  advance_to(next, :with_gesture)
}

// A house's buttons look as ready at night as by day, so a press on one has to be answered.
pub fn move_house(plot: Span, way: Way) {
  if @is_night {
    @complaint = words.not_at_night
    return
  }

  next = attempt(it => it.move_house(plot, way)) else return
  advance_to(next, :alone)
}

// The village as a change would leave it, or none if that's refused. The player is then told why.
fn attempt(change: fn(edit Village) fails Refusal) -> Village? {
  var next = copy @village
  change(edit next) catch why {
    @complaint = words.refusal(why)
    return none
  }

  @complaint = none
  next
}

// Every change that Undo can take back is made here.
fn advance_to(next: Village, undone: Undone) {
  history.record(@village, undone)
  villages.keep(next)
}

// Nothing can be dug or built until it's morning again.
pub action end_day() {
  skip if running

  @complaint = none
  @lit_kilns = Firing.all.filter(each => @village.works.raw.any(block => block.firing == each))
  dusk = (villages.valley, @village.day)
  await sleep(night_length)
  @complaint = none

  // Another tab may have gone to a different valley or day, which nobody has asked to end.
  if (villages.valley, @village.day) != dusk { return }
  var morning = copy @village
  morning.end_day()
  announce(morning.homes[@village.homes.size..])
  advance_to(morning, :alone)
}

// Drops whatever is under way, before another village takes this one's place.
fn break_off() {
  end_day.stop()
  history.begin_gesture()
  @complaint = none
  @in_flight.clear()
}

// In the night, this only calls the night off.
pub fn undo() {
  if not @is_night and history.step_back(@village) is some(earlier) { villages.keep(earlier) }
  break_off()
}

pub fn redo() {
  later = history.step_forward(@village) else return
  break_off()
  villages.keep(later)
}

pub fn visit(valley: Valley) {
  break_off()
  villages.open(valley)
}

pub fn start_over(valley: Valley) {
  // Another tab may have opened a different valley while the player was being asked.
  if villages.valley != valley { return }
  break_off()
  advance_to(Village(valley), :alone)
}

fn announce(newcomers: [Home]) {
  for home in newcomers {
    toasts.show(
      "The {@village.families()[home.family].name}s moved into {address(home.plot)}.",
      kind: :success,
    )
  }
}

pub fn advance_tosses(seconds: F64) {
  for edit toss in @in_flight { toss.progress += seconds / seconds_in_air }
  @in_flight.retain(toss => toss.progress < 1.0)
}
