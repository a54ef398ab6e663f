# The Potters Dig Their Town

A building game on a 2D canvas, in which the only bricks are the ground. You dig blocks from banded
clay, fire them in an open kiln or a sawdust pit, and stack them into houses for families who wish
for certain colors and views. The holes become ponds, wells, cellars and sunken lanes. There are
three named valleys and a hundred numbered ones, and three stars can be won in each.

It's written in Stet, whose pages are experimental. This one has been tried only in Chromium.

    stet run --watch    # serves the page, and needs Node 22.15 or later
    stet test           # runs the tests, of which the page's need Chromium
    stet prove          # proves the claims

## How to play

1. Pick a kiln, and click or drag over clay to dig it. Each kiln's card shows the colors it makes.
2. End the day. The kilns burn overnight.
3. Pick a fired color, and click above the grass to stack a house, at least two wide and two high.
4. End the day again, and the waiting families choose.

If a house just misses its view, move it west or east from its card under "Empty houses".

"Road" shows what every family still to come will wish for, so a valley can be planned from the first
morning. Meet every wish without digging more than the par, and it has three stars.

Point at a wish or tap it to see how to meet it, or point at a block in a wall to see the hole that it
left. "How to play" has the rest, and the keys. The browser keeps a village for each valley. Undo goes
back as far as the last reload, change of valley or move in another tab, and keeps 1,000 steps at
most. A tab that has slept through another's moves drops its own next move, and catches up. A browser that crashes may lose the last
minute.

One press of Enter or Space makes one move at most, though a held arrow repeats. After you've left
the picture, the first key only brings the cursor out where it was. A change of valley or a reload
starts it afresh. Notices appear below the toolbar and the guide.

## Rules beyond the brief

- A family takes the house that meets the greatest number of its wishes, and only if that's more
  than half.
- Digging a hill away opens no view, since the hill still stands behind the pit.
- Every tab shows the valley that was last opened.
- The page warns exactly when a family with no home, waiting or still on the road, wishes for a
  color that's short, whether for its walls or for two blocks. The warning about grass comes first.
  - A color's supply is the blocks in the ground whose clay makes it in either kiln, and the blocks
    in kilns and in any wall that have it, or will take it tonight. It's short when that's under two.
  - The warning names the first such family to arrive, and the color of its first such wish.
  - If putting back unfired clay would end that shortage, it says to put it back. Otherwise it says
    that the wish can't be met, and offers Undo or starting over.
  - It refuses no move, and changes no family's choice.
  - Each wish is judged alone, so families that compete for the last of a clay get no warning.
- While the other kiln is picked, the first errand says to pick the right one first. It never picks.
  - The guide says "That's enough" only if at least two of four or more unfired blocks will take the
    first family's wall color. With four or more that won't, it says that they'll give too little of
    that color, and how to put clay back.
- Ground is too low for a cellar where the block below its grass is under the waterline. A click on a
  block that holds up a wall there says so, as do the cellar's tip and "How to play".
  - A family's card says that it can never have a cellar exactly when it wishes for one, and would
    move tonight into a house on such ground.
  - The guide warns too, and names the first such family, even after others have settled. The
    warnings about grass and color come first.
  - This refuses no move, and changes no family's choice.
- Valley 1 to Valley 100 follow the named three, and each ending but the last offers the next.
  - A number always gives the same land and families. Valleys 1 to 25 have five families, and each
    further 25 have one more.
  - Each has its own outline of hills and all five clays, and asks for a pond, a lane and a cellar.
  - Its families differ in name and wall color. Each has two to four wishes, with exactly one wall
    color and at least one view.
- The families on the road can be read from day 1, in order of arrival. They choose nothing until
  they're waiting.
- A valley's par is five blocks for each family. The blocks dug are all that are out of the ground,
  fired or not. Going over par refuses no move.
- A village has no stars while a family lacks a home. Then it has one, or two if every wish is met,
  or three if the blocks dug are also at most par. Stars follow the village as it stands.
- A valley's best is the most stars that any village there has had, including one that was saved
  before there were stars. It never falls, and the picker shows it.
- Pointing at an unmet mountain or sea view, tapping it or tabbing to it marks the columns that block
  it, if the family's card is judged by a house. If none of them is in sight, a tap or a tab scrolls
  to them.
- "Move west" and "Move east" on an empty house's card take it to the nearest place that way where it
  can stand, past any pits, steps and other buildings.
  - It can stand on level grass that has no blocks on it but its own.
  - It must stay the same house, so it passes over a place where it would join another empty house, or
    a loose stack two or more high. It can stand right beside a family's home, a single block, or a
    wall on another level.
  - Its stacks keep their order, and each block its place. The ground, the kilns and the day don't
    change, so a cellar stays behind. It can block a neighbor's view, as if it had been built there.
  - A press that moves it is one step for Undo. One that's refused, as any is at night, changes nothing,
    and the line under the picture says why.
  - The cards are in order from west to east whenever "Empty houses" is opened. After a press they
    keep their places, so the button stays under the mouse or finger, and keeps the keyboard's focus.
  - A house that then stops being empty leaves a gap, until a new house fills it or the tab is opened
    again. With no gap, a new house's card goes last.
- A wish's tip shows when the wish is pointed at, tapped or tabbed to, wholly in the window. It's above
  the cards, so that it covers no family's wishes. A key or a press elsewhere puts it away.
- In a window under 576 pixels wide, a valley opens at its first column, and the kiln yard is a scroll
  to the left.

## The rules that it keeps

### Proved

These are proved of the game's rules, and not of the page that shows them. The next section says
what that leaves out.

**Blocks**

- **The blocks in the ground, in the kilns and in walls add up to the starting number.** A new village
  has every block in the ground. After that each is in exactly one of those places, and is still of
  its own layer. The tally counts each place rightly.
- **A block's color depends only on its layer and firing.** A block takes the firing of the kiln
  that it's dug for, and once it's fired no move or night alters it. The open kiln makes nothing
  black, the sawdust pit makes nothing red, and every color has a clay and a kiln that make it.
- Digging, putting back, laying or taking down a block is refused exactly when it breaks a rule of
  play, and then nothing changes. For example, a kiln holds at most 12 blocks and a stack at most 5,
  and the block under a wall is never dug.
- Otherwise the block that was asked for goes to the place that was asked for. Nothing is fired, and
  no day passes.

**Families**

- **A family chooses the vacant house that meets the most of its wishes,** and the westmost in a tie.
  It moves in exactly when that house meets more than half of them.
- When a day ends, each waiting family has one turn, longest wait first. By morning, none of them is
  outside while a house that would do stands empty, and none could have done better in a house that's
  still empty. The forecast of who moves where obeys the same rule.
- Those waiting are the first in the valley's list who have no home: one on the first day, two on the
  second, and then up to three. The others with no home are on the road, in order of arrival.
- Every vacant house, pond, well, lane and cellar is found, and nothing else is taken for one.
- Every wish is judged rightly from the blocks themselves: colors, storeys, cellars and all four
  views. So is the count of wishes met.
- The columns that are found to block a mountain or sea view are exactly those on that side that are
  at least as high as the house. There are none exactly when the house has that view.
- Only a night brings a family in. No family has two homes, and no two homes overlap. No move or night
  turns a family out, or leaves its home less than two blocks wide and two high.

**Moving a house**

- **A house that's moved is the same house, block for block.** It goes to the nearest place that way
  where it can stand, and is joined to no other house there.
- Every other stack, empty house and home stays as it was, though a house may gain or lose a view.
  The ground, the kilns and the day don't change.
- The move is refused exactly when it isn't an empty house or there's no such place, and then nothing
  changes.
- When the cards are lined up after a press, every empty house has a place. Each keeps the one that it
  had, and no house that had a place takes another's.

**Stars**

- A village is finished exactly when every family has a home.
- The blocks dug are those in the kilns and in walls, and par is five for each family.
- A village has one star once it's finished, two if every wish is met too, and three if the blocks
  dug are also at most par.
- Recording a village's stars raises its own valley's best to match, if they're more. It changes no
  other best, and never lowers one.

**Warnings**

- The guide warns about grass exactly when the level grass where nobody lives has too little room to
  house everyone who has no home. Grass that's dug counts as gone, even before it's fired. Grass under
  an empty house or a loose stack counts as free.
- Otherwise it warns about a color exactly when a family with no home wishes for one that's short.
  It finds the first such family, its first such wish, and whether putting back the unfired clay
  would end the shortage.
- If that wouldn't end it, then no house meets the wish, and no move or night brings the color back.
- With neither of those warnings, it warns of low ground exactly when the night's forecast moves a
  family that wishes for a cellar into a house on ground that's too low. A house there has no cellar,
  whatever has been dug.
- A dig that's refused with the advice to dig a cellar is never on such ground, and one that's
  refused as too low always is.
- The guide says "That's enough" only of four or more unfired blocks, at least two of which will take
  the first family's wall color.

**Saves**

- A changed village replaces only the village that it was made from. It's turned away exactly when
  the save holds a different one by then, or it's in a numbered valley that's no longer open. This
  doesn't cover the browser's part: a full one keeps nothing new, and says so, and one of two saves
  that two tabs make at the same instant can be lost.
- No village that's read from a save has a day over 1,000,000,000, and that limit turns away no
  other save.

### Where the proofs stop

- No claim covers the page, so these are only tested:
  - which move a press means, that nothing moves at night, and that "End the day" ends it once;
  - what's a step for Undo, and which village Undo or a reload brings back;
  - that it reads and saves villages by the rules above, and loses none when the valley changes;
  - that it records the stars of every village that it keeps, and of no other, and keeps the bests;
  - all that's drawn or put into words, such as the cards, the warnings, and which house's view is
    marked on the picture.
- The reason that's given for a refusal is only tested, but for the above on low ground. For a house
  with nowhere to go, part of it is proved: that the search is right about the valley's end, and about
  whether there's level grass that way. That the player gets this reason, with "west" or "east" the
  right way round, is not.
- The rules of play, and words such as "rightly", "house" and "view", mean what
  site/src/rules/rulebook.stet and turns.stet say. Those files have their own copy of each rule's
  numbers, and don't use the game's code for finding houses or judging wishes. They do share its
  maps, the height of the grass, the families' wishes and the table of colors. That they agree with
  "How to play" is for a reader to check, with the help of the tests' examples.
- A claim says nothing of a call that panics. Indexes and sums are proved safe in the files that begin
  `must only panic explicitly`, but for the count of days, which starts far too low to overflow.
  Nothing rules out a panic in the other files.
- Having no warning doesn't mean that a valley can still be finished.

### Checked as it runs

A saved village is checked as it's read, and set aside if its blocks don't add up, a kiln or a stack
is too full, a wall has no footing, a home is shared, too small or not level, or its day is under 1
or over 1,000,000,000. The check can't tell whether fair play led to it. The player is told, and the
next save copies the damaged text to the browser's key "potters-town.unread".

- A save that's cut short keeps each village that's whole before the cut.
- After any other damage, the sound villages are kept so long as the save is still JSON with its list
  of villages. If it isn't, as when a quote or a comma is lost from the middle, all of its villages
  may begin again. So its notice never says how many were lost.
- A shelved village is checked when its valley is opened. If it's damaged, it's copied to its own key
  with ".unread" added.
- If the open numbered village is lost from the main save alone, its shelved copy takes its place.
  That lacks any moves that a full browser wouldn't shelve.
- Bests that can't be read are all set aside, and each valley's is counted afresh from its village, at
  once or when it's next opened.

### Only tested

- Which color each clay takes in each kiln.
- Which house is named on the card of a family that won't move in.
- What the warning about a color says, and that putting the clay back ends it.
- Which family the warning of low ground names, and that the advice to dig a cellar makes one, which
  is tried on every plot of every valley.
- That doing as the first errand says does get to "That's enough", in every valley and from either kiln.
- That the sound villages in a damaged or cut save are kept, as far as is said above, and are just as
  they were left.
- That three stars can be won. A test plays all 103 valleys to three stars, by ordinary moves from a
  new village.
- All that's said above of the numbered valleys' land and families, which is checked for all hundred.
  A fingerprint of them fails if any changes.
- That a save from before there were stars opens as it was left, and counts toward the bests.
- That a phone opens with twelve columns in sight, and that the figures fit from 320 pixels up.
- The page: its figures and cards, the mouse, touch and keys, Undo, saving, and two tabs at once.
- That the focus stays with a house that's moved, that a key's press keeps its button in sight, and
  that a click or a tap leaves the button where it is.
- That a mouse, a tap and Tab each show a wish's tip in the window, and that it covers no wish at 1366
  by 768. A browser without CSS anchor positioning puts it just above its own wish instead, where it
  can cover others.
- That a notice clears the toolbar, at widths from 320 to 1400.
- Sample pixels of the picture, including each clay in the ground and each color in a wall. Bricks
  are mottled a little lighter or darker than their color. The rest was judged by eye.

## The code

- site/src/rules has the game, with no vars or views. Begin with works.stet and village.stet. To
  change a rule, change it both in the code and in rulebook.stet or turns.stet.
  - puzzles.stet draws the numbered valleys as the page is built, from land.stet, layout.stet and
    names.stet. Saved villages stand on that land, so what a number draws must never change. The
    compiler notes that this is slow to work out, which costs a build a few seconds.
- site/src/picture paints the canvas, from scene.stet down.
- site/src has the state (game, saves, pointer and obstacles), the words and the views.
  - The browser's key "potters-town" has the named valleys' villages and the open one. Each numbered
    valley's is shelved under a key such as "potters-town/Valley 26", so a move costs the same however
    many there are. The bests are in "potters-town-bests".

The page uses Stet's look, icons, dialog, toasts, tabs, tooltips, floating, shortcuts, extra/undo and
extra/gestures. A wish's tip is a floating panel and not a tooltip, which a tap or a scroll would
hide, nor a hover card, whose guide offers nothing for a tap. It leaves out two other parts that might
seem to fit. In extra/zoomable a drag pans, but here a drag digs, so a narrow screen scrolls the
valley instead. And a kiln's row of colors is the label of one button, not a table for
extra/data_table to sort or search. The valley picker stays the browser's own select, and not a
combobox, since it's a list to browse for stars, and typing "Valley 12" already finds one.
