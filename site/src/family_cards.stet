// The cards of the families who are waiting, on the road or settled.
import icons { Icon }
import ./attention { Subject }
import ./card { Card }
import ./finale { Finale }
import ./game
import ./rules/houses { House, survey }
import ./rules/village { most_waiting }
import ./swatches { Brick }
import ./tips
import ./wish_words { address, label_of, verdict }

pub live viewings = game.village.viewings()
pub live road = game.village.on_the_road()

pub view Waiting(on.see_road) {
  for viewing in @viewings {
    <FamilyCard place={viewing.family} house={viewing.house}>
      <p
        class="verdict"
        class.glad={viewing.moves_in}
        class.wary={game.village.forgoes_cellar(viewing)}
      >
        {verdict(game.village, viewing)}
      </p>
    </FamilyCard>
  }
  if not @road.is_empty() and @viewings.size < most_waiting {
    <div class="to-come dashed">
      <p>"{@road.size} more families are on the road."</p>
      <button class="link" on.click={on.see_road()}>"See their wishes"</button>
    </div>
  }
  if game.village.is_complete() {
    <Finale/>
  }
}

// No house is judged for these, since they choose nothing until they're waiting.
pub view Road() {
  for turn, family in @road key family {
    <FamilyCard place={family} house={none}>
      <p class="verdict">
        if turn == 0 {
          "Next to arrive."
        } else {
          "After the {game.village.families()[@road[turn - 1]].name}s."
        }
      </p>
    </FamilyCard>
  }
  if @road.is_empty() {
    <p class="muted">"The road is empty. Every family has arrived."</p>
  }
}

pub view Settled() {
  for home in game.village.homes key home.family {
    <FamilyCard place={home.family} house={survey(game.village.works, home.plot)}>
      <p class="verdict">"At home in {address(home.plot)}."</p>
    </FamilyCard>
  }
  if game.village.homes.is_empty() {
    <p class="muted">"Nobody lives here yet. Families choose their houses when you end the day."</p>
  }
}

// `place` is a position in the valley's list of families.
view FamilyCard(place: Int, house: House?, children: view()) {
  family = game.village.families()[place]

  <Card class="family" title="The {family.name}s" note={family.trade}>
    <ul>
      for at, wish in family.wishes key at {
        <WishLine
          subject={Subject { family: place, wish }}
          is_met={house is some(it) and wish.is_met_by(it)}
        />
      }
    </ul>
    children()
  </Card>
}

view WishLine(subject: Subject, is_met: Bool) {
  wish = subject.wish

  <li
    class="wish"
    class.met={is_met}
    tabindex="0"
    aria-describedby={if attention.tipped == subject { tips.id } else { none }}
    on.pointerenter={attention.enter(subject)}
    on.pointermove={attention.move_over(subject, event)}
    on.pointerleave={attention.leave()}
    on.pointerup={attention.lift(subject, event)}
    on.focus={attention.focus(subject)}
    on.blur={attention.blur(subject)}
  >
    <span role="img" aria-label={if is_met { "Met" } else { "Not met" }}>
      <Icon name={icons.heart}/>
    </span>
    {label_of(wish)}
    if wish is :walls(color) | :trim(color) { <Brick color={color}/> }
  </li>
}
