// The cards for the two kilns.
import ./game
import ./rules/clay { Color, Firing, Layer, fired_color }
import ./rules/works { Block, kiln_capacity }
import ./swatches { Brick, Lump }

fn capitalized(words: Str) -> Text { words[..1].upper_ascii() + words[1..] }

fn count_of(blocks: [Block], kiln: Firing, color: Color) -> Int {
  blocks.count(block => block.firing == kiln and block.color() == color)
}

pub view Kiln(kiln: Firing) {
  live works = game.village.works
  live is_chosen = game.choices.kiln == kiln

  <section
    class="tile kiln kiln-{kiln.name}"
    class.chosen={@is_chosen}
    aria-label="The {kiln.label}"
  >
    <button
      class="plain picker"
      aria-label="Dig for the {kiln.label}"
      aria-pressed={@is_chosen}
      on.click={game.choose_kiln(kiln)}
    >
      <strong>{capitalized(kiln.label)}</strong>
      <span class="load">"{@works.load(kiln)} / {kiln_capacity}"</span>
      <Recipes kiln={kiln}/>
    </button>
    <div class="contents">
      for color in Color.all {
        count = count_of(@works.fired, kiln, color)
        if count > 0 {
          <button
            class="fired"
            aria-label="Build with {color.name} from the {kiln.label}"
            aria-pressed={game.choices.color == color}
            on.click={game.choose_color(color)}
          >
            <Brick color={color}/>"{count} {color.name}"
          </button>
        }
      }
      for color in Color.all {
        count = count_of(@works.raw, kiln, color)
        if count > 0 {
          <span class="unfired"><Brick color={color}/>"{count} {color.name} tomorrow"</span>
        }
      }
      if @works.load(kiln) == 0 {
        <small>
          if @is_chosen {
            "Empty. The clay you dig goes here."
          } else {
            "Empty. Pick it to fill it."
          }
        </small>
      }
    </div>
  </section>
}

// Each clay, above the color that this kiln gives it.
view Recipes(kiln: Firing) {
  <span class="recipes">
    for layer in Layer.all {
      color = fired_color(layer, kiln)
      <span>
        {layer.name}
        <span class="change"><Lump layer={layer}/>"›"<Brick color={color}/></span>
        {color.name}
      </span>
    }
  </span>
}
