import widgets/dialog
import widgets/shortcuts
import ./commands
import ./rules/houses { Sight }
import ./rules/stars { par_for_a_family }
import ./rules/wishes { Wish }
import ./rules/works { kiln_capacity, tallest_wall }
import ./wish_words { how_to_meet, label_of }

pub view Help(on.close) {
  <dialog.Dialog class="help" aria-label="How to play" on.close={on.close()}>
    <h2 tabindex="-1" autofocus>"How to play"</h2>
    <div class="columns">
      <ol>
        <li>
          <b>"Dig. "</b>
          "Pick a kiln, and click or drag over clay. Each kiln holds {kiln_capacity} blocks. "
          "Houses need grass to stand on, so tunnel sideways to spare it."
        </li>
        <li>
          <b>"Fire. "</b>
          "End the day, and the kilns burn overnight. Until then, click a hole to put its clay back."
        </li>
        <li>
          <b>"Stack. "</b>
          "Pick a fired color, and click above the grass. A house is two or more stacks side by "
          "side on one level, each from 2 to {tallest_wall} high. Click a block to take it down."
        </li>
        <li>
          <b>"Move. "</b>
          "Under “Empty houses”, “Move west” and “Move east” take a whole house to the nearest "
          "level grass that way, past pits, steps and any walls that it would land on or join. It "
          "costs no clay and no time, but a cellar stays behind."
        </li>
        <li>
          <b>"Welcome. "</b>
          "Each night, the waiting families take turns to choose the empty house that meets the "
          "most of their wishes, if that's more than half. They stay for good, so mind their views."
        </li>
        <li>
          <b>"Earn stars. "</b>
          "A village has one star once every family has a home, two if every wish is met too, and "
          "three if the blocks dug are also at most par. Building on can win or lose them, but "
          "the picker keeps each valley's best."
        </li>
      </ol>
      <ul>
        for at, wish in Sight.all.map(sight => Wish.view_of(sight)) + [Wish.cellar] key at {
          <li><b>"{label_of(wish)}. "</b>{how_to_meet(wish)}</li>
        }
        <li>
          <b>"Par. "</b>
          "It's {par_for_a_family} blocks for each family. Every block that's out of the ground "
          "counts as dug, fired or not. You can go on digging past it."
        </li>
      </ul>
    </div>
    <details>
      <summary>"Keys"</summary>
      <p>"Tab to the picture, move with the arrows, and press Enter or Space to dig or build."</p>
      <shortcuts.Sheet commands={commands.all}/>
    </details>
    <footer><button class="primary" on.click={on.close()}>"Back to the clay"</button></footer>
  </dialog.Dialog>
}
