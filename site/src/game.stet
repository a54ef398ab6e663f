// The game that's being played, and what the player has picked.
import ./rules/aim { Choices }
import ./rules/clay { Firing }
import ./rules/village { Move, Village }
import ./words { Remark }

pub var village = Village(:combe)

// Why the latest move was refused, if it was.
pub var complaint: Remark? = none

var kiln = Firing.open

pub live choices = Choices { kiln: @kiln, color: :red }

pub fn choose_kiln(chosen: Firing) { @kiln = chosen }

pub fn play(move: Move) {
  @complaint = none
  @village.play(move) catch why { @complaint = words.refusal(why) }
}
