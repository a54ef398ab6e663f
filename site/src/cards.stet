// The tabs over the cards, and which of them is open.
import widgets/tabs
import ./family_cards { Road, Settled, Waiting }
import ./game
import ./house_cards { Vacant }

type Group = waiting | road | vacant | settled

var group = Group.waiting

// The families whose cards are showing.
pub live families_shown: List<Int> = match @group {
  :waiting => family_cards.viewings.map(viewing => viewing.family)
  :road => family_cards.road
  :vacant => []
  :settled => game.village.homes.map(home => home.family)
}

// The finale mustn't be missed because another tab was open.
task show_finale {
  run while game.village.is_complete()

  @group = :waiting
}

fn open(chosen: Group) {
  @group = chosen
  house_cards.release_places()
}

pub view Cards() {
  <section class="people" aria-label="Families and houses">
    <tabs.Tabs
      id="people"
      aria-label="Show"
      items={Group.all}
      selected={@group}
      on.select={open(value)}
    >
      view label(each) {
        match each {
          :waiting => "Waiting ({family_cards.viewings.size})"
          :road => "Road ({family_cards.road.size})"
          :vacant => "Empty houses ({house_cards.vacant.size})"
          :settled => "Settled ({game.village.homes.size} of {game.village.families().size})"
        }
      }
    </tabs.Tabs>
    <tabs.Panel id="people" key={@group} class="cards cards-{@group.name}">
      match @group {
        :waiting => <Waiting on.see_road={@group = :road}/>
        :road => <Road/>
        :vacant => <Vacant/>
        :settled => <Settled/>
      }
    </tabs.Panel>
  </section>
}
