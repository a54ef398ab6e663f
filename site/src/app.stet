import widgets/dialog
import widgets/toasts
import widgets/tooltips
import ./cards { Cards }
import ./commands
import ./game
import ./guide { guidance }
import ./kilns { Kiln }
import ./pointer
import ./rules/clay { Firing }
import ./stage { Stage }
import ./tips { WishTip }
import ./toolbar { Toolbar }

view Page() {
  <main class="game light" on.keydown={commands.press(event)}>
    <Toolbar/>
    <div class="scene">
      <Stage/>
      if guidance(game.village, game.choices.kiln) is some(advice) {
        <p class="guide">{advice}</p>
      }
    </div>
    <Ledger/>
    <div class="dock">
      for kiln in Firing.all { <Kiln kiln={kiln}/> }
      <Cards/>
    </div>
    <dialog.ConfirmDialog/>
    <toasts.ToastList/>
    <tooltips.Tooltips popup_class="tip"/>
    <WishTip/>
  </main>
}

view Ledger() {
  live tally = game.village.works.tally()

  <div class="ledger">
    <p class="remark" class.refused={pointer.remark?.is_refusal else false} role="status">
      {pointer.remark?.text else "Click clay to dig it, or the air above the grass to build."}
      if pointer.remark is none {
        <span class="scroll-hint">" The valley scrolls sideways."</span>
      }
    </p>
    <p class="tally">
      <b>"{@tally.ground}"</b>" in the ground + "
      <b>"{@tally.kilns}"</b>" in kilns + "
      <b>"{@tally.walls}"</b>" in walls = "
      <b>"{game.village.works.valley.ground().size}"</b>
    </p>
  </div>
}
