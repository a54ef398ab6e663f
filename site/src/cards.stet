// The cards for the families who are waiting or on the road, the empty houses, and the families who
// have settled.
import icons { Icon }
import widgets/tabs
import ./attention { Subject }
import ./finale { Finale }
import ./game
import ./pointer
import ./rules/clay { Color }
import ./rules/houses { House, survey }
import ./rules/lineup { line_up }
import ./rules/moving { Way }
import ./rules/span { Span }
import ./rules/valley { Spot }
import ./rules/village { most_waiting }
import ./saves
import ./swatches { Brick }
import ./tips
import ./wish_words { address, label_of, verdict }

type Group = waiting | road | vacant | settled

var group = Group.waiting

live viewings = game.village.viewings()
live road = game.village.on_the_road()
live vacant = game.village.vacant_houses()

// A press on a house's button holds every card in its place, until the tab is next opened.
var held_places: List<Spot> = []
live places = line_up(@held_places, @vacant.map(house => cornerstone(house)))

task start_afresh {
  restart on saves.valley

  @held_places.clear()
}

// The families whose cards are showing.
pub live families_shown: List<Int> = match @group {
  :waiting => @viewings.map(viewing => viewing.family)
  :road => @road
  :vacant => []
  :settled => game.village.homes.map(home => home.family)
}

// The finale mustn't be missed because another tab was open.
task show_finale {
  run while game.village.is_complete()

  @group = :waiting
}

fn open(chosen: Group) {
  @group = chosen
  @held_places.clear()
}

pub view Cards() {
  <section class="people" aria-label="Families and houses">
    <tabs.Tabs
      id="people"
      aria-label="Show"
      items={Group.all}
      selected={@group}
      on.select={open(value)}
    >
      view label(each) {
        match each {
          :waiting => "Waiting ({@viewings.size})"
          :road => "Road ({@road.size})"
          :vacant => "Empty houses ({@vacant.size})"
          :settled => "Settled ({game.village.homes.size} of {game.village.families().size})"
        }
      }
    </tabs.Tabs>
    <tabs.Panel id="people" key={@group} class="cards cards-{@group.name}">
      match @group {
        :waiting => <Waiting/>
        :road => <Road/>
        :vacant => <Vacant/>
        :settled => <Settled/>
      }
    </tabs.Panel>
  </section>
}

view Waiting() {
  for viewing in @viewings {
    <FamilyCard place={viewing.family} house={viewing.house}>
      <p
        class="verdict"
        class.glad={viewing.moves_in}
        class.wary={game.village.forgoes_cellar(viewing)}
      >
        {verdict(game.village, viewing)}
      </p>
    </FamilyCard>
  }
  if not @road.is_empty() and @viewings.size < most_waiting {
    <div class="to-come">
      <p>"{@road.size} more families are on the road."</p>
      <button class="link" on.click={@group = :road}>"See their wishes"</button>
    </div>
  }
  if game.village.is_complete() {
    <Finale/>
  }
}

// No house is judged for these, since they choose nothing until they're waiting.
view Road() {
  for turn, family in @road key family {
    <FamilyCard place={family} house={none}>
      <p class="verdict">
        if turn == 0 {
          "Next to arrive."
        } else {
          "After the {game.village.families()[@road[turn - 1]].name}s."
        }
      </p>
    </FamilyCard>
  }
  if @road.is_empty() {
    <p class="muted">"The road is empty. Every family has arrived."</p>
  }
}

view Settled() {
  for home in game.village.homes key home.family {
    <FamilyCard place={home.family} house={survey(game.village.works, home.plot)}>
      <p class="verdict">"At home in {address(home.plot)}."</p>
    </FamilyCard>
  }
  if game.village.homes.is_empty() {
    <p class="muted">"Nobody lives here yet. Families choose their houses when you end the day."</p>
  }
}

// A house is known by where its first block was dug, which stays the same as it's moved.
fn cornerstone(house: House) -> Spot { game.village.works.walls[house.plot.from][0].origin }

view Vacant() {
  if @vacant.is_empty() {
    <p class="muted">
      "There are none. A house is at least two blocks wide and two high, on level grass."
    </p>
  } else {
    for stone in @places key stone {
      if @vacant.first_where(it => cornerstone(it) == stone) is some(house) {
        <HouseCard house={house}/>
      } else {
        <p class="gap">"No longer an empty house."</p>
      }
    }
  }
}

view HouseCard(house: House) {
  <article class="tile">
    <h2>{address(house.plot)} <small>"{house.storeys} storeys"</small></h2>
    <ul>
      for color in Color.all {
        count = house.colors.count(each => each == color)
        if count > 0 { <li><Brick color={color}/>"{count} {color.name}"</li> }
      }
      for sight in house.sights { <li>{label_of(:view_of(sight))}</li> }
      if house.has_cellar { <li>{label_of(:cellar)}</li> }
    </ul>
    <MoveButtons house={house}/>
  </article>
}

view MoveButtons(house: House) {
  <div class="moves" role="group" aria-label={address(house.plot)}>
    for way in Way.all {
      id: HtmlName = "move-{cornerstone(house).column}-{cornerstone(house).level}-{way.name}"
      <button id={id} class="small" on.click={press_move(event, id, house.plot, way)}>
        "Move {way.name}"
      </button>
    }
  </div>
}

fn press_move(event: PointerEvent, button_id: Str, plot: Span, way: Way) {
  @held_places = @places

  // What a mouse on the picture is pointing at would hide the reason for a refusal.
  pointer.leave()
  game.move_house(plot, way)

  // A key can press a button that's out of sight. One that's under a mouse or finger mustn't shift.
  if event.click_count == 0 { Window.scroll_into_view(button_id) }
}

// `place` is a position in the valley's list of families.
view FamilyCard(place: Int, house: House?, children: view()) {
  family = game.village.families()[place]

  <article class="tile">
    <h2>"The {family.name}s" <small>{family.trade}</small></h2>
    <ul>
      for at, wish in family.wishes key at {
        <WishLine
          subject={Subject { family: place, wish }}
          is_met={house is some(it) and wish.is_met_by(it)}
        />
      }
    </ul>
    children()
  </article>
}

view WishLine(subject: Subject, is_met: Bool) {
  wish = subject.wish

  <li
    class="wish"
    class.met={is_met}
    tabindex="0"
    aria-describedby={if attention.tipped == subject { tips.id } else { none }}
    on.pointerenter={attention.enter(subject)}
    on.pointermove={attention.move_over(subject, event)}
    on.pointerleave={attention.leave()}
    on.pointerup={attention.lift(subject, event)}
    on.focus={attention.focus(subject)}
    on.blur={attention.blur(subject)}
  >
    <span role="img" aria-label={if is_met { "Met" } else { "Not met" }}>
      <Icon name={icons.heart}/>
    </span>
    {label_of(wish)}
    if wish is :walls(color) | :trim(color) { <Brick color={color}/> }
  </li>
}
