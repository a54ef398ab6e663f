# The Potters Dig Their Town

This is a building game for the browser, in which the only bricks are the ground. You dig blocks
from banded clay, fire them, and stack them into houses for families who wish for certain colors and
views. Every house leaves a pit, and the pits become the village's ponds, wells, cellars and sunken
lanes. The aim is to house every family and meet every wish, with as little digging as you can.

## Start the game

The game is written in Stet, and needs Node 22.15 or later. Run this in the project's folder, and
open http://127.0.0.1:8080. Stet's pages are experimental, and this one has been tried only in
Chromium.

    stet run --watch

## House the first family

A new game opens in Ochre Combe, with the open kiln picked. The Ashbys are waiting, and they wish
for red walls and a sea view. The valley has 26 columns, which count from 1 at its left, or west,
end, just past the kilns.

1. Click the top block of each of columns 5, 6, 7 and 8. They are the four rust-colored blocks at
   the right end of the highest grass. The guide, which hangs over the picture, now says "That's
   enough for a small house. Fire it, and end the day."
2. Click "Fire, and end the day", and wait for morning. The open kiln's card shows "4 red".
3. Click just above the grass in column 26, beside the sea, and then just above the block that you
   have laid.
4. Do the same in column 25. The guide says "They like it! End the day, and they'll move in."
5. Click "End the day". In the morning a notice says "The Ashbys moved into No. 25.", and the
   toolbar shows "2 of 19 wishes".

Five families are still to be housed, and "Road" shows the wishes of those who haven't yet arrived.
Point at a wish or tap it to see how to meet it. "How to play" explains the views and lists the
keys.

## The rules

### Digging and building

- The blocks in the ground, in the kilns and in walls always add up to the starting number.
- Click or drag over clay to dig it for the kiln that's picked, which holds 12 blocks at most. Until
  the night fires it, a click on its hole puts it back.
- A block's color depends only on its clay and its kiln, as each kiln's card shows.
- Pick a fired color, and click above the grass to lay it. A stack is five high at most, and the
  block under it can't be dug. Click a block in a wall to take it down, or point at it to see the
  hole that it left.
- These moves take no time, and only a night fires clay. Nothing can be dug, built or moved at
  night.

### Families and houses

- A house is two or more stacks side by side on one level, each at least two high.
- One family waits on the first day, two on the second, and then up to three. The rest are on the
  road, where they can be read in order of arrival from day 1, but they choose nothing.
- Each night the waiting families take one turn each, longest wait first. A family chooses the empty
  house that meets the most of its wishes, and the westmost in a tie. It moves in if that house
  meets more than half of them.
- A family stays for good, and its home can't be made less than two wide and two high.
- A mountain or sea view is blocked by any column on that side that's at least as high as the house.
  Digging a hill away opens no view, since the hill still stands behind the pit.
- Ground is too low for a cellar where the block below its grass is under the waterline. A click on
  a block that holds up a wall there says so, as do the cellar's tip and "How to play".

### Moving a house

- Under "Empty houses", "Move west" and "Move east" take a house to the nearest place that way where
  it can stand, past any pits, steps and other buildings.
- It can stand on level grass that has no blocks on it but its own. It passes over a place where it
  would join another empty house, or a loose stack two or more high. It can stand right beside a
  family's home, a single block, or a wall on another level.
- It stays the same house, block for block. The ground, the kilns and the day don't change, so a
  cellar stays behind. It can block a neighbor's view, as if it had been built there.
- A move that's refused changes nothing, and the line under the picture says why.
- The cards are in order from west to east whenever "Empty houses" is opened. After a press they
  keep their places, so the button stays under the mouse or finger, and keeps the keyboard's focus.
  A house that then stops being empty leaves a gap, until a new house fills it or the tab is opened
  again. With no gap, a new house's card goes last.

### The guide

The guide gives the first of these warnings that applies, even after some families have settled. A
warning refuses no move and changes no family's choice, and having none doesn't mean that the valley
can still be finished.

1. It warns when too little level grass is left to house everyone who has no home. Grass that's dug
   counts as gone even before it's fired, and grass under an empty house or a loose stack is free.
2. It warns when a family with no home, waiting or on the road, wishes for walls or two blocks of a
   color that's short. A color is short when fewer than two blocks could have it. That counts the
   blocks in the ground whose clay makes it in either kiln, and those in kilns and walls that have
   it or will take it tonight. Each wish is judged alone, so families that compete for the last of a
   clay get no warning. The guide names the first such family to arrive, and its first such color.
   It says to put back the unfired clay if that would end the shortage, and otherwise offers Undo or
   starting over.
3. It warns when a family that wishes for a cellar would move tonight into a house on ground that's
   too low. It names the first such family, and each one's card says so too.

With no warning to give, it leads the way to the first family's home. It says which kiln to pick
while the other is picked, but never picks for you. It says "That's enough" only if at least two of
four or more unfired blocks will take the first family's wall color. With four or more that won't
do, it says that they'll give too little of that color, and how to put clay back.

### A wish's tip and marks

- Pointing at a wish, tapping it or tabbing to it shows its tip, wholly in the window and above the
  cards. A key or a press elsewhere puts it away. A browser without CSS anchor positioning shows it
  just above its own wish, where it can cover others.
- Doing so on an unmet mountain or sea view also marks the columns in the way, if the family's card
  is judged by a house. If none of them is in sight, a tap or a tab scrolls to them.
- When Tab slides another wish under a resting mouse, the marks follow that wish, and the tip
  follows the focus.

### Valleys and stars

- Valley 1 to Valley 100 follow the three named valleys, and each ending but the last offers the
  next. A number always gives the same land and families.
- Each numbered valley has its own outline of hills and all five clays, and asks for a pond, a lane
  and a cellar. Valleys 1 to 25 have five families, and each further 25 have one more. Its families
  differ in name and wall color, and each has two to four wishes, with exactly one wall color and at
  least one view.
- A valley's par is five blocks for each family. Every block that's out of the ground counts as dug,
  fired or not. Going over par refuses no move.
- A village has one star once every family has a home, two if every wish is met too, and three if
  the blocks dug are also at most par. Its stars follow the village as it stands.
- The picker shows each valley's best, which is the most stars that any village there has had, even
  one that was saved before there were stars. A best never falls.

### Keys and small screens

- One press of Enter or Space makes one move at most, though a held arrow repeats.
- After you've left the picture, the first key only brings the cursor out where it was. A change of
  valley or a reload starts it afresh.
- In a window under 576 pixels wide, a valley opens at its first column, and the kiln yard is a
  scroll to the left.
- Notices appear below the toolbar and the guide.

### Undo and saving

- A click, a drag, a night, a move of a house and starting over are each one step for Undo. It goes
  back as far as the last reload, change of valley or move in another tab, and keeps 1,000 steps at
  most.
- The browser keeps a village for each valley. One that's full keeps nothing new, and says so, and
  one that crashes may lose the last minute.
- Every tab shows the valley that was last opened. A tab that has slept through another's moves
  drops its own next move, and catches up. If two tabs save at the same instant, one move can be
  lost.
- The main save, under the browser's key "potters-town", has the named valleys' villages and the
  open one. Each numbered valley's is shelved under a key such as "potters-town/Valley 26", so a
  move costs the same however many there are. The bests are under "potters-town-bests".

### Damaged saves

- A village is checked each time it's read, which for a shelved one is when its valley is opened.
  It's set aside if its blocks don't add up, a kiln or a stack is too full, a wall has no footing, a
  home is shared, too small or not level, or its day is under 1 or over 1,000,000,000. The check
  can't tell whether fair play led to it.
- The player is told, unless the damage is to a spare copy of the open village. The damaged text is
  copied to its own key with ".unread" added, which for the main save happens when it's next
  written.
- A save that's cut short keeps each village that's whole before the cut. After any other damage,
  the sound villages are kept so long as the save is still JSON with its list of villages. If it
  isn't, as when a comma is lost from the middle, they may all begin again, so the notice gives no
  count.
- If the open numbered village is lost from the main save alone, its shelved copy takes its place.
  That lacks any moves that a full browser wouldn't shelve.
- Bests that can't be read are all set aside, and each valley's is counted afresh from its village,
  at once or when it's next opened.

## What is proved

`stet prove` proves the following of the game's rules, and not of the page that shows them.

- **The blocks add up.** They all begin in the ground, each is always in just one place and of its
  own layer, and the tally counts them rightly. Digging, putting back, laying or taking down does
  just what was asked, or is refused, changing nothing, exactly when it breaks a rule of play.
- **A color depends only on layer and kiln,** and nothing alters a fired block. The open kiln makes
  nothing black, the sawdust pit makes nothing red, and every color can be made.
- **Families wait, choose and stay by the rules above,** and the forecast obeys them too. By
  morning, none that had a turn is outside while a house that would do stands empty, and no newcomer
  could have done better in an empty one. Only a night brings a family in, none has two homes, and
  no homes overlap.
- **Wishes are judged and counted rightly.** Exactly the real empty houses, ponds, wells, lanes,
  cellars and columns that block a view are found. A house on low ground has no cellar.
- **A house moves by the rules above,** and every other stack stays as it was. It's refused exactly
  when it isn't an empty house or has nowhere to go. The line-up of the cards gives every empty
  house a place, and lets each keep the one that it had.
- **The guide chooses each warning exactly when its rule says,** and "That's enough" only when it
  is. For a short color it finds the right family, color and remedy. If putting clay back wouldn't
  help, no house meets that wish, and no move or night brings the color back. A refused dig is never
  wrong about whether the ground is too low for a cellar.
- **The ending, the blocks dug, par and the stars follow the rules above.** Recording a village's
  stars raises its own valley's best to match, changes no other, and never lowers one.
- **A changed village replaces only the one that it was made from.** It's turned away exactly when
  the save holds another by then, or its numbered valley is no longer open. The limit on the day
  holds of every village that's read, and turns away no other save.

Words such as "rightly", "house" and "view" mean what rulebook.stet and turns.stet in site/src/rules
say, and a reader has to check that those agree with the rules above. They have their own numbers
and their own way to find houses and judge wishes, but share the game's maps, heights of grass,
families and table of colors.

A claim says nothing of a call that panics. Indexes and sums are proved safe only in the files that
begin `must only panic explicitly`, but for the count of days, which starts far too low to overflow.

## What is only tested

`stet test` runs the tests, and those of the page need Chromium. No proof covers the following.

- **The page's controls are tested,** with the mouse, touch and keys. That includes the night, Undo,
  and the place and focus of a house's buttons.
- **All that's put into words is tested.** That includes the guide's sentences, which family it
  names for low ground, which house a card is judged by, and the reason given for a refusal. For a
  house with nowhere to go, only the search's findings about the valley's end and the level grass
  are proved.
- **The advice is tested to work.** Obeying the guide gets to "That's enough" in every valley,
  putting clay back ends a shortage, and the advice to dig a cellar makes one on every plot.
- **The valleys are tested.** That covers which color each clay takes, all that's said above of the
  hundred numbered valleys, and that three stars can be won in all 103 by ordinary moves.
- **Saving is tested,** including two tabs at once, changes of valley, damaged saves, a save from
  before there were stars, and that just the villages that are kept count toward the bests.
- **The layout is tested.** The figures fit from 320 pixels up, a phone opens with twelve columns in
  sight, a notice clears the toolbar at widths up to 1400, and a tip covers no wish at 1366 by 768.
- **The picture is tested by sample pixels,** which include each clay, each color of wall and the
  marks on a blocked view. Bricks are mottled a little lighter or darker. The rest was judged by
  eye.

## The code

- site/src/rules has the game, with no vars or views. Begin with works.stet and village.stet. To
  change a rule, change it both in the code and in rulebook.stet or turns.stet. Those two, and the
  tests' slow models, repeat the code on purpose, so don't merge them with it.
- rules/puzzles.stet draws the numbered valleys as the page is built, which takes a few seconds and
  earns a note from the compiler. Saved villages stand on that land, so what a number draws must
  never change, and a test holds a fingerprint of it.
- site/src/picture paints the canvas, from scene.stet down.
- site/src/saving keeps the villages and the bests. The top of villages.stet says which copy of a
  village wins.
- The rest of site/src has the state, the words and the views. Begin with app.stet and game.stet.
- The tests are filed by subject, beside the code. They share helpers.tests to work the page, and
  rules/fixtures.tests to build villages. Columns count from 0 in the code and the tests.

The page uses Stet's look, icons, dialog, toasts, tabs, tooltips, floating, shortcuts, extra/undo
and extra/gestures. It leaves out these parts, which might seem to fit.

- A wish's tip is a floating panel, since a tap or a scroll would hide a tooltip, and the hover
  card's guide offers nothing for a tap.
- A narrow screen scrolls the valley, since in extra/zoomable a drag pans, and here a drag digs.
- A kiln's row of colors is the label of one button, and not a table for extra/data_table.
- The valley picker is the browser's own select and not a combobox, since it's a list to browse for
  stars, and typing "Valley 12" already finds one.
