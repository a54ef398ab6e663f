import icons { Icon }
import widgets/toasts
import widgets/tooltips
import ./cards { Cards }
import ./game
import ./kilns { Kiln }
import ./pointer
import ./rules/clay { Firing }
import ./stage { Stage }
import ./words

view Page() {
  <main class="game light">
    <header>
      <h1>"The Potters Dig Their Town"</h1>
      <span class="day">"Day {game.village.day}"</span>
      <span class="score">
        <Icon name={icons.heart}/>
        "{game.village.wishes_met()} of {game.village.wish_count()} wishes"
      </span>
      <EndDay/>
    </header>
    <div class="scene">
      <Stage/>
      if words.guidance(game.village) is some(advice) { <p class="guide">{advice}</p> }
    </div>
    <Ledger/>
    <div class="dock">
      for kiln in Firing.all { <Kiln kiln={kiln}/> }
      <Cards/>
    </div>
    <toasts.ToastList/>
    <tooltips.Tooltips/>
  </main>
}

view EndDay() {
  live has_clay = not game.village.works.raw.is_empty()

  <button class="primary end-day" on.click={game.end_day()}>
    <Icon name={if @has_clay { icons.flame } else { icons.moon }}/>
    if game.is_night {
      "The night passes…"
    } else if @has_clay {
      "Fire, and end the day"
    } else {
      "End the day"
    }
  </button>
}

view Ledger() {
  live tally = game.village.works.tally()

  <div class="ledger">
    <p class="remark" class.refused={pointer.remark?.is_refusal else false} role="status">
      {pointer.remark?.text else "Click clay to dig it, or the air above the grass to build."}
    </p>
    <p class="tally">
      <b>"{@tally.ground}"</b>" in the ground + "
      <b>"{@tally.kilns}"</b>" in kilns + "
      <b>"{@tally.walls}"</b>" in walls = "
      <b>"{game.village.works.valley.ground().size}"</b>
    </p>
  </div>
}
