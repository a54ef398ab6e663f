# The Potters Dig Their Town

A building game on a 2D canvas, in which the only bricks are the ground. You dig blocks from banded
clay, fire them in an open kiln or a sawdust pit, and stack them into houses for families who wish
for certain colors and views. The holes become ponds, wells, cellars and sunken lanes. There are
three named valleys and a hundred numbered ones, and three stars can be won in each.

It's written in Stet, whose pages are experimental. This one has been tried only in Chromium.

    stet run --watch    # serves the page, and needs Node 22.15 or later
    stet test           # runs the tests, of which the page's need Chromium
    stet prove          # proves the claims

## How to play

1. Pick a kiln, and click or drag over clay to dig it. Each kiln's card shows the colors it makes.
2. End the day. The kilns burn overnight.
3. Pick a fired color, and click above the grass to stack a house, at least two wide and two high.
4. End the day again, and the waiting families choose.

If a house just misses its view, move it west or east from its card under "Empty houses".

"Road" shows what every family still to come will wish for, so a valley can be planned from the first
morning. Meet every wish without digging more than the par, and it has three stars.

Point at a wish to see how to meet it, or at a block in a wall to see the hole that it left. "How to
play" has the rest, and the keys. The browser keeps a village for each valley. Undo goes back as far
as the last reload, change of valley or move in another tab. A tab that has slept through another's
moves drops its own next move, and catches up. A browser that crashes may lose the last minute.

One press of Enter or Space makes one move at most, though a held arrow repeats. After you've left
the picture, the first key only brings the cursor out where it was. A change of valley or a reload
starts it afresh. Notices appear below the toolbar and the guide.

## Rules beyond the brief

- A family takes the house that meets the greatest number of its wishes, and only if that's more
  than half.
- Digging a hill away opens no view, since the hill still stands behind the pit.
- Every tab shows the valley that was last opened.
- The page warns exactly when a family with no home, waiting or still on the road, wishes for a
  color that's short, whether for its walls or for two blocks. The warning about grass comes first.
  - A color's supply is the blocks in the ground whose clay makes it in either kiln, and the blocks
    in kilns and in any wall that have it, or will take it tonight. It's short when that's under two.
  - The warning names the first such family to arrive, and the color of its first such wish.
  - If putting back unfired clay would end that shortage, it says to put it back. Otherwise it says
    that the wish can't be met, and offers Undo or starting over.
  - It refuses no move, and changes no family's choice.
  - Each wish is judged alone, so families that compete for the last of a clay get no warning.
- Valley 1 to Valley 100 follow the named three, and each ending but the last offers the next.
  - A number always gives the same land and families. Valleys 1 to 25 have five families, and each
    further 25 have one more.
  - Each has its own outline of hills and all five clays, and asks for a pond, a lane and a cellar.
  - Its families differ in name and wall color. Each has two to four wishes, with exactly one wall
    color and at least one view.
- The families on the road can be read from day 1, in order of arrival. They choose nothing until
  they're waiting.
- A valley's par is five blocks for each family. The blocks dug are all that are out of the ground,
  fired or not. Going over par refuses no move.
- A village has no stars while a family lacks a home. Then it has one, or two if every wish is met,
  or three if the blocks dug are also at most par. Stars follow the village as it stands.
- A valley's best is the most stars that any village there has had, including one that was saved
  before there were stars. It never falls, and the picker shows it.
- Pointing at an unmet mountain or sea view, tapping it or tabbing to it marks the columns that block
  it, if the family's card is judged by a house. If none of them is in sight, a tap or a tab scrolls
  to them.
- "Move west" and "Move east" on an empty house's card take it to the nearest place that way where it
  can stand, past any pits, steps and other buildings.
  - It can stand on level grass that has no blocks on it but its own.
  - It must stay the same house, so it passes over a place where it would join another empty house, or
    a loose stack two or more high. It can stand right beside a family's home, a single block, or a
    wall on another level.
  - Its stacks keep their order, and each block its place. The ground, the kilns and the day don't
    change, so a cellar stays behind. It can block a neighbor's view, as if it had been built there.
  - A press that moves it is one step for Undo. One that's refused, as any is at night, changes nothing,
    and the line under the picture says why.
  - The cards stay in order from west to east, and the keyboard's focus goes with the house.
- A wish's tip appears above the cards, so that it covers no family's wishes.
- In a window under 576 pixels wide, a valley opens at its first column, and the kiln yard is a scroll
  to the left.

## The rules that it keeps

### Proved

- **The blocks in the ground, in the kilns and in walls add up to the starting number.** Each block
  that the valley began with is in exactly one of those places, and is still of its own layer. The
  tally counts each place rightly, and a new village has every block in the ground.
- **A block's color depends only on its layer and firing.** A block takes the firing of the kiln
  that it's dug for, and once it's fired no move or night alters it. The open kiln makes nothing
  black, the sawdust pit makes nothing red, and every color has a clay and a kiln that make it.
- **A family chooses the vacant house that meets the most of its wishes.** When a day ends, each
  waiting family has one turn, longest wait first. It moves in exactly when a vacant house meets
  more than half of its wishes. It takes the one that meets the most, and the westmost in a tie.
  - Every vacant house is found, and every wish is judged rightly from the blocks themselves:
    colors, storeys, cellars and all four views. The count of wishes met goes by the same judgment.
  - Just the right ponds, wells, lanes and cellars are found.
  - By morning, no family that had a turn is outside while a house that would do stands empty, and
    no newcomer could have done better in a house that's still empty.
  - Those waiting are the first in the valley's list who have no home: one on the first day, two on
    the second, and then three. The forecast of who moves where obeys the same rule as the night.
- No family has two homes, no two homes overlap, and no move or night turns a family out or leaves
  its home less than two blocks wide and two high.
- Only a night brings a family in.
- A village is finished exactly when every family has a home.
- The road has exactly the families with no home who aren't waiting, in order of arrival.
- The blocks dug are those in the kilns and in walls, and par is five for each family. A village's
  stars are exactly as the rule above gives them, with each wish judged from the blocks themselves.
- Crediting a village raises its own valley's best to its stars, if that's more, and changes no other
  best. No operation on the bests lowers one. That the page credits every village that it keeps, and
  no other, and that the browser keeps the bests, is only tested.
- The columns that are found in the way of a mountain or sea view are exactly those on that side that
  are as high as the house, and there are none exactly when the view is met. Which house is asked
  about, and the marks on the picture, are only tested.
- The guide's advice is the warning about grass exactly when no layout of houses on the free, level
  grass could hold everyone who has no home. Grass that's dug but not yet fired counts as gone.
- While there's grass enough, the advice is a warning about a color exactly when a family with no
  home wishes for one that's short.
  - The first such family and its first such wish are found, and so is whether the supply would
    reach two with the unfired clay put back. Putting those into words is only tested.
  - If it wouldn't, then no house meets that wish, and no move or night brings the color back.
- A block's move is refused exactly when the rulebook forbids it or it would pull down a home, and
  then it changes nothing. A kiln holds at most 12 blocks and a stack at most 5, and the block under a
  wall is never dug.
- A block's move that's allowed shifts the block that was asked for, to the place that was asked for.
  It fires nothing, and leaves the day alone.
- **A house that's moved is the same house, block for block.** It goes to the nearest place that way
  where it can stand, and there it's a whole empty house, joined to no other.
  - Every other stack, empty house and home stays as it was, and so do the ground, the kilns and the
    day. Their views may change.
  - The move is refused exactly when that isn't an empty house or there's no such place, and then the
    village doesn't change. When the search for a place fails, the reason that it finds is true.
  - Putting that reason into words, refusing at night, and what's a step for Undo are only tested.
- Saving a village replaces only the one that it was made from, and is refused exactly when that's
  no longer the one that's saved, or is in a numbered valley that's no longer open. That the page
  saves this way, and moves villages to and from the shelf without loss, is only tested.
- No village that's read from a save has a day over 1,000,000,000, and that limit turns away no
  other save. That the page reads this way is only tested.

### Where the proofs stop

- "Rightly" means as site/src/rules/rulebook.stet and turns.stet define it. They share none of the
  game's searches, and have their own copy of each rule's numbers. They do share its data: the maps
  and their size, the families' wishes and the table of colors. That they say what "How to play"
  says is for a reader to check, with the help of the tests' examples.
- The claims are about calls that return. Indexes and sums are proved safe in the files that begin
  `must only panic explicitly`, but for the count of days, which starts far too low to overflow.
  Nothing rules out a panic in the other files.
- No claim covers the page: which move a press means, that "End the day" ends it once, which village
  Undo or a reload brings back, or anything that's drawn.
- Having no warning doesn't mean that a valley can still be finished.

### Checked as it runs

A saved village is checked as it's read, and set aside if its blocks don't add up, a kiln or a stack
is too full, a wall has no footing, a home is shared, too small or not level, or its day is under 1
or over 1,000,000,000. The check can't tell whether fair play led to it. The player is told, the other
valleys keep their villages, and the next save copies the damaged text to the browser's key
"potters-town.unread". A shelved village is checked when its valley is opened, and copied to its own
key with ".unread" added. If the open one is damaged in the main save alone, its shelved copy comes back
on a later visit, unless a move has been made since. Bests that can't be read are all set aside,
and each valley's is counted afresh from its village, at once or when it's next opened.

### Only tested

- Which color each clay takes in each kiln.
- Which house is named on the card of a family that won't move in.
- What the warning about a color says, and that putting the clay back ends it.
- That the sound villages in a damaged save are kept.
- That three stars can be won. A test plays all 103 valleys to three stars, by ordinary moves from a
  new village.
- All that's said above of the numbered valleys' land and families, which is checked for all hundred.
  A fingerprint of them fails if any changes.
- That a save from before there were stars opens as it was left, and counts toward the bests.
- That a phone opens with twelve columns in sight, and that the figures fit from 320 pixels up.
- The page: its figures and cards, the mouse, touch and keys, Undo, saving, and two tabs at once.
- That the focus stays with a house that's moved, and that its button stays in sight.
- That a wish's tip is in the window and covers no wish, at 1366 by 768. A browser without CSS anchor
  positioning puts it just above its own wish instead, where it can cover others.
- That a notice clears the toolbar, at widths from 320 to 1400.
- Sample pixels of the picture, including each clay in the ground and each color in a wall. Bricks
  are mottled a little lighter or darker than their color. The rest was judged by eye.

## The code

- site/src/rules has the game, with no vars or views. Begin with works.stet and village.stet. To
  change a rule, change it both in the code and in rulebook.stet or turns.stet.
  - puzzles.stet draws the numbered valleys as the page is built, from land.stet, layout.stet and
    names.stet. Saved villages stand on that land, so what a number draws must never change. The
    compiler notes that this is slow to work out, which costs a build a few seconds.
- site/src/picture paints the canvas, from scene.stet down.
- site/src has the state (game, saves, pointer and obstacles), the words and the views.
  - The browser's key "potters-town" has the named valleys' villages and the open one. Each numbered
    valley's is shelved under a key such as "potters-town/Valley 26", so a move costs the same however
    many there are. The bests are in "potters-town-bests".

The page uses Stet's look, icons, dialog, toasts, tabs, tooltips, shortcuts, extra/undo and
extra/gestures. It leaves out two parts that might seem to fit. In extra/zoomable a drag pans, but
here a drag digs, so a narrow screen scrolls the valley instead. And a kiln's row of colors is the
label of one button, not a table for extra/data_table to sort or search. The valley picker stays the
browser's own select, and not a combobox, since it's a list to browse for stars, and typing "Valley 12"
already finds one.
