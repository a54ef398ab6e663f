// The game that's being played, and what the player has picked.
import widgets/toasts
import ./picture/tosses { Toss, seconds_in_air, toss_for }
import ./rules/aim { Choices }
import ./rules/clay { Color, Firing }
import ./rules/village { Home, Move, Village }
import ./wish_words { address }
import ./words { Remark }

const night_length = 2200ms

pub var village = Village(:combe)

// Why the latest move was refused, if it was.
pub var complaint: Remark? = none

// The kilns that had raw clay in them at the latest dusk.
pub var lit_kilns: List<Firing> = []

pub var in_flight: List<Toss> = []

var kiln = Firing.open
var picked_color = Color.red

// When the picked color runs out, another that's ready takes its place.
live ready_colors = @village.works.fired.map(block => block.color())

live color = if @ready_colors.has(@picked_color) {
  @picked_color
} else {
  @ready_colors.first() else @picked_color
}

pub live choices = Choices { kiln: @kiln, color: @color }

pub fn choose_kiln(chosen: Firing) { @kiln = chosen }
pub fn choose_color(chosen: Color) { @picked_color = chosen }

pub fn play(move: Move) {
  if @is_night { return }
  @complaint = none
  toss = toss_for(@village.works, move)
  @village.play(move) catch why {
    @complaint = words.refusal(why)
    return
  }

  if toss is some(thrown) { @in_flight.push(thrown) }
}

// Nothing can be dug or built until it's morning again.
pub action end_day() {
  skip if running

  @complaint = none
  @lit_kilns = Firing.all.filter(each => @village.works.raw.any(block => block.firing == each))
  await sleep(night_length)
  settled = @village.homes.size
  @village.end_day()
  announce(@village.homes[settled..])
}

pub live is_night = end_day.running

fn announce(newcomers: [Home]) {
  for home in newcomers {
    toasts.show(
      "The {@village.families()[home.family].name}s moved into {address(home.plot)}.",
      kind: :success,
    )
  }
}

pub fn advance_tosses(seconds: F64) {
  for edit toss in @in_flight { toss.progress += seconds / seconds_in_air }
  @in_flight.retain(toss => toss.progress < 1.0)
}
