// The bar along the top of the page.
import icons { Icon }
import widgets/dialog
import ./game
import ./help { Help }
import ./history
import ./postcard
import ./rules/stars { blocks_dug, par_of }
import ./rules/valley { valleys }
import ./saving/best_stars
import ./saving/villages
import ./star_words { title_with_best }

action ask_to_start_over() {
  skip if running

  valley = villages.valley
  detail = "Every block goes back into the ground, and the families leave."
  if await dialog.confirm(
    "Start {valley.title()} over?",
    detail: detail,
    accept: "Level the village",
    is_destructive: true,
  ) {
    game.start_over(valley)
  }
}

pub view Toolbar() {
  var shows_help = false

  <header>
    <h1>"The Potters Dig Their Town"</h1>
    <div class="tools">
      <Picker/>
      <Tool label="Undo" disabled={not history.can_undo} on.click={game.undo()}>
        <Icon name={icons.undo_2}/>
      </Tool>
      <Tool label="Redo" disabled={not history.can_redo} on.click={game.redo()}>
        <Icon name={icons.redo_2}/>
      </Tool>
      <Tool label="Start over" on.click={ask_to_start_over()}><Icon name={icons.eraser}/></Tool>
      <Tool label="Save a postcard" on.click={postcard.download()}>
        <Icon name={icons.camera}/>
      </Tool>
      <button class="ghost" aria-label="How to play" on.click={@shows_help = true}>
        <Icon name={icons.book_open}/><span class="wide-only">"How to play"</span>
      </button>
    </div>
    <div class="progress">
      <span class="day">"Day {game.village.day}"</span>
      <span class="score">
        <Icon name={icons.heart}/>
        "{game.village.wishes_met()} of {game.village.wish_count()} wishes"
      </span>
      <Par/>
      <EndDay/>
    </div>
  </header>
  if @shows_help { <Help on.close={@shows_help = false}/> }
}

view Picker() {
  live place = valleys.find(villages.valley) else panic("every valley is listed")

  <select aria-label="Valley" value={@place} on.change={game.visit(valleys[value])}>
    for at, valley in valleys key at {
      <option value="{at}">{title_with_best(valley, best_stars.all.best_in(valley))}</option>
    }
  </select>
}

view Tool(label: Str, children: view(), ...button) {
  <button class="ghost icon" aria-label={label} data-tip={label} ...>children()</button>
}

view Par() {
  live dug = blocks_dug(game.village.works)
  live par = par_of(villages.valley)

  <span class="par" class.over={@dug > @par}>
    <Icon name={icons.shovel}/>"{@dug} dug, par {@par}"
  </span>
}

view EndDay() {
  live has_clay = not game.village.works.raw.is_empty()

  <button class="primary end-day" on.click={game.end_day()}>
    <Icon name={if @has_clay { icons.flame } else { icons.moon }}/>
    if game.is_night {
      "The night passes…"
    } else if @has_clay {
      "Fire, and end the day"
    } else {
      "End the day"
    }
  </button>
}
