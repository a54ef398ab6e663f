# The Potters Dig Their Town

A building game on a 2D canvas, in which the only bricks are the ground. You dig blocks from banded
clay, fire them in an open kiln or a sawdust pit, and stack them into houses for families who wish
for certain colors and views. The holes become ponds, wells, cellars and sunken lanes. There are
three valleys, and in each of them every wish can be met.

It's written in Stet, whose pages are experimental. This one has been tried only in Chromium.

    stet run --watch    # serves the page, and needs Node 22.15 or later
    stet test           # runs the tests, of which the page's need Chromium
    stet prove          # proves the claims

## How to play

1. Pick a kiln, and click or drag over clay to dig it. Each kiln's card shows the colors it makes.
2. End the day. The kilns burn overnight.
3. Pick a fired color, and click above the grass to stack a house, at least two wide and two high.
4. End the day again, and the waiting families choose.

Point at a wish to see how to meet it, or at a block in a wall to see the hole that it left. "How to
play" has the rest, and the keys. The browser keeps a village for each valley. Undo goes back as far
as the last reload, change of valley or move in another tab.

## The rules that it keeps

These are proved, of the code in site/src/rules.

- **The blocks in the ground, in the kilns and in walls add up to the starting number.** Each block
  that the valley began with is in exactly one of those places, and is still of its own layer.
- **A block's color depends only on its layer and firing.** A block takes the firing of the kiln
  that it's dug for, and no later move alters it in a kiln or a wall. The open kiln makes nothing
  black, the sawdust pit makes nothing red, and every color can be made.
- **A family chooses the vacant house that meets the most of its wishes.** At its turn it moves in
  exactly when one of the houses that were found meets more than half of them, and none of the
  others meets more than the one that it takes. Finding every house, and judging whether a house
  meets a wish, are only tested.
- No family has two homes, no two homes overlap, and no move or night turns a family out or leaves
  its home less than two blocks wide and two high.
- A kiln holds at most 12 blocks and a stack at most 5, and the block under a wall is never dug.
- A move that's refused changes nothing.

The brief's "most of their wishes" could mean the greatest number or the majority, so a family
insists on both. Those who have waited longest choose first, and a tie goes to the westmost house.

These are only tested.

- Which moves are allowed, and which color each clay takes in each kiln.
- What counts as a pond, a lane, a cellar or a view.
- The order in which families come and choose, ties, and that each card foretells the choice.
- That every wish can be met. A test plays each valley to a perfect end.
- The page: its figures and cards, sample pixels of the picture, the mouse, touch and keys, Undo,
  saving, and setting aside a save that breaks the rules. The rest of the picture was judged by eye.

## The code

- site/src/rules has the game, with no vars or views. Begin with works.stet and village.stet.
- site/src/picture paints the canvas, from scene.stet down.
- site/src has the state (game, saves and pointer), the words and the views.

The page uses Stet's look, icons, dialog, toasts, tabs, tooltips, shortcuts, extra/undo and
extra/gestures. It leaves out two parts that might seem to fit. In extra/zoomable a drag pans, but
here a drag digs, so a narrow screen scrolls the valley instead. And a kiln's row of colors is the
label of one button, not a table for extra/data_table to sort or search.
