// The families that come to each valley, in the order in which they arrive.
import ./clay { Color }
import ./puzzles { all_puzzles }
import ./valley { Valley }
import ./wishes { Wish }

pub data Family { key name: Text, trade: Text, wishes: List<Wish> }

// Every family wishes for just one.
pub fn Family.wall_color(self) -> Color? {
  for wish in @wishes {
    if wish is :walls(color) { return color }
  }

  none
}

fn family(name: Str, trade: Str, take wishes: List<Wish>) -> Family {
  Family { name, trade, wishes }
}

const combe_families: List<Family> = [
  family("Ashby", "net menders", [:walls(:red), :view_of(:sea)]),
  family("Okafor", "cheese makers", [:walls(:black), :view_of(:mountains), :cellar]),
  family("Lind", "bakers", [:walls(:white), :view_of(:lane), :storeys(3)]),
  family("Morel", "duck keepers", [:walls(:rose), :trim(:white), :view_of(:pond)]),
  family("Tanaka", "boat builders", [
    :walls(:slate), :trim(:yellow), :view_of(:sea), :view_of(:pond),
  ]),
  family("Quill", "map makers", [
    :walls(:orange), :trim(:gray), :view_of(:mountains), :view_of(:lane),
  ]),
]

const saddle_families: List<Family> = [
  family("Varga", "goatherds", [:walls(:brown), :view_of(:mountains), :view_of(:pond)]),
  family("Nair", "dyers", [:walls(:orange), :trim(:black), :view_of(:pond)]),
  family("Costa", "salters", [:walls(:white), :view_of(:sea), :cellar]),
  family("Bell", "town criers", [:walls(:red), :view_of(:lane), :storeys(3)]),
  family("Haddad", "beekeepers", [:walls(:yellow), :view_of(:mountains), :view_of(:pond)]),
  family("Novak", "brewers", [:walls(:slate), :trim(:white), :view_of(:lane), :cellar]),
  family("Wren", "painters", [:walls(:gray), :trim(:rose), :view_of(:sea), :view_of(:pond)]),
]

const headland_families: List<Family> = [
  family("Berg", "miners", [:walls(:gray), :view_of(:mountains), :cellar]),
  family("Silva", "innkeepers", [:walls(:yellow), :view_of(:sea), :view_of(:lane)]),
  family("Chen", "paper makers", [:walls(:white), :trim(:slate), :view_of(:pond)]),
  family("Kowal", "smiths", [:walls(:black), :view_of(:pond), :view_of(:lane)]),
  family("Amari", "gardeners", [:walls(:rose), :trim(:black), :view_of(:pond)]),
  family("Finn", "eel catchers", [:walls(:red), :view_of(:sea), :view_of(:pond), :cellar]),
  family("Mensah", "kite makers", [:walls(:brown), :trim(:yellow), :view_of(:sea), :storeys(4)]),
  family("Vega", "stargazers", [
    :walls(:slate), :trim(:orange), :view_of(:mountains), :view_of(:sea),
  ]),
]

// The build checks each numbered valley against these limits, which keep the count of wishes small.
type Caravan = List<Family> where it.size <= 8 and it.all(each => each.wishes.size <= 4)

const numbered_families = all_puzzles.map(puzzle => Caravan(puzzle.families))

pub fn bound_for(valley: Valley) -> [Family] {
  match valley {
    :combe => combe_families
    :saddle => saddle_families
    :headland => headland_families
    :numbered(number) => numbered_families[number - 1]
  }
}
