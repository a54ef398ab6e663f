# Reviews

## 2027-01-08, of ca623f6

I found no fault in the spec's three rules, or in any rule that's proved. I found two small bugs.

### What I tried

All of it was on the built page, in Chromium, with mouse, key and touch events.

- About 8,900 random steps in 44 games, in the named valleys and in numbered ones: digging, putting
  back, laying, taking down, moving houses, nights, Undo, Redo and reloads. I compared the saved
  village, the figures, the cards, the focus and the warning about grass with a model of my own, and
  they never differed. That took in some 800 moves of a house, but only 20 of a family moving in.
- Held keys, typing in the picker, Undo during a drag or a night, a drag off the picture, starting
  over and getting the village back, and a finished Valley 100.
- Two tabs at once, a frozen tab, the Back button, a full browser, and damaged saves and bests.
- Moving a house and the wishes' tips, in windows from 320 to 1366 pixels wide.

### Bugs, worst first

1. **A save that's cut short loses the sound villages in it too.**
   - Input: dig in Ochre Combe, then in The Saddle, then in Broken Head. Cut the last 20 characters
     off the browser's key "potters-town", which touches only Broken Head's village, and reload.
   - Right answer: only Broken Head begins again. README.md says that "the other valleys keep their
     villages", and that "the sound villages in a damaged save are kept".
   - What it did: all three were on day 1 with 0 dug, though the notice speaks of one: "A saved
     village couldn't be read, so its valley begins again." The text was copied to
     "potters-town.unread". I cut it by hand, and a browser should seldom do so.
2. **Undo stops after 1,000 steps.**
   - Input: in a new Ochre Combe, dig the top block of column 1. Press Enter 1,002 times on the top
     block of column 11, which digs it and puts it back by turns. Then undo for as long as you can.
   - Right answer: 1,003 steps, back to 0 dug. README.md says that "Undo goes back as far as the last
     reload, change of valley or move in another tab", and gives no other limit.
   - What it did: Undo was disabled after 1,000 steps, with 1 dug and no word of why.

### For the owner to decide

I saw each of these. None breaks a stated rule, but each could hurt a player.

1. **Clicking "Move west" again can move a different house.** With an orange No. 17 and a red No. 20
   in Ochre Combe, rest the mouse on the red one's "Move west", and click three times. The red one
   goes to No. 15, then the orange one to No. 12, then the red one to No. 9, as their cards change
   places under the mouse. Should the pressed card stay put?
2. **A finger can't get a wish's tip.** The guide says "Point at a wish to see how to meet it", but on
   a phone neither a tap nor a long press shows one. Tab also shows none on a wish that it has to
   scroll into sight, such as the twelfth under "Road" in Valley 100 at 1366 by 768.
3. **A sound copy of a damaged village is saved over.** Play Valley 1, set its day to 0 in
   "potters-town" alone, and reload. The page says that the valley begins again, though
   "potters-town/Valley 1" is whole, and the next move replaces that. Should it open the copy?
4. **Damaged bests lose stars for good.** Win Valley 100, start it over, cut one character off
   "potters-town-bests" and reload: its three stars are gone. If no village has a star, the notice
   about this comes back at the next reload too.
5. **A second star can be out of reach with no warning.** In Ochre Combe, fire 24 of the 26 chalk
   blocks gray. The Linds and the Morels need five white blocks between them, and two can be made.
   The guide only says to stack a house.
6. **A refusal can be out of sight.** At 844 by 340, a phone on its side, the reason that a house
   can't be moved is above the top of the window while its buttons show, so the press seems dead.
7. **The keys' cursor forgets a click.** Click column 11, click a kiln's card, return to the picture
   and press Enter: the cursor comes out in column 1. Should "where it was" include a click?
8. **Of two moves made in two tabs at the same instant, one is lost,** with no notice. That happened
   five times in five, but it took a script to press both at once.

## 2027-01-08, again, of 7ebf700

This looked where the review above didn't. I found no fault in the spec's three rules, or in the
choice of house. I found two small bugs. The code is unchanged since that review, so its bugs and
questions still stand.

### What I tried

All of it was on the built page, in Chromium. Touch, the pen and the display settings were emulated.

- The choice of house: 846 random villages, loaded as saves in all 103 valleys, for 2,098 nights. The
  cards' forecasts and hearts, who moved where and the count of wishes always matched a model of my
  own. 710 families moved in, 93 of them on a tie, and 49 nights housed more than one. None of those
  villages was finished, so this says nothing of the stars.
- Doing just what the guide and a refusal advise, and reading the tips against the rules.
- A browser that forbids site data, a restart of its GPU process, dark mode, forced colors, a
  postcard, and 90 seconds of idling, in which the heap stayed under 6 MB.
- Double clicks and shortcuts in dialogs, a reload at night, a drag that doubles back, other mouse
  buttons, a pen, two fingers, and a tap after a pinch.
- Whether the picture shifts under the mouse as the words change, in windows from 500 to 1400 wide.
  It didn't.

### Bugs, worst first

1. **On the lowest ground, the page says to dig for a cellar where there can never be one.**
   - Input: in a new Ochre Combe, fire the top blocks of columns 5 to 9 black. On day 2 build No. 17,
     with stacks of three and two, and end the day. The Okafors move in, and lack only their cellar.
     Click the grass block under the house, and do as the page says, in columns 17 and 18.
   - Right answer: advice that works, or word that this ground is too low. "How to play" says that a
     cellar is above the waterline, and here only the grass block is.
   - What it did: it said "That block holds up a wall. For a cellar, dig the one below it." Both holes
     flooded, "A cellar" stayed unmet, and the blocks dug went from 5 to 7. A mouse is told "The hole
     will flood" before it digs, but not that this means no cellar. Columns 17 to 26 are all this low,
     and 88 of the 103 valleys have such ground.
2. **The land and the houses vanish when the browser restarts its graphics.**
   - Input: in a Chromium whose 2D canvas is accelerated, dig a block in Ochre Combe. Then restart the
     GPU process, as a driver reset does. I sent DevTools' `Browser.crashGpuProcess`, with SwiftShader
     standing in for a GPU.
   - Right answer: the whole picture comes back once the browser has restored the canvas.
   - What it did: the sky, the wagon, the potter and the boat came back, but no ground, hills, sea or
     kilns. They were still missing 13 seconds later, though the mouse still aimed at the unseen clay.
     The next move brought them back, and nothing was lost.

### For the owner to decide

I saw each of these. None breaks a stated rule, but each could hurt a player.

1. **A family can settle for good where its cellar can't be dug, with no warning.** On day 2 of bug 1,
   the guide says "They like it! End the day, and they'll move in." That night puts the second and
   third stars out of reach, since a home can't be moved. Nothing says so then or later.
2. **Following the first errand can fire the wrong color.** In The Saddle the guide says "The Vargas
   want brown walls. Click four blocks of ochre clay, for the sawdust pit", while the open kiln is
   picked. Click four, and it says "That's enough for a small house. Fire it", and they come out
   orange. The errand is for the sawdust pit in 51 valleys. Should it say to pick that first?
3. **After a scroll, a click digs another block than the page describes.** At 700 by 800 in Ochre
   Combe, rest the mouse on the top block of column 11, and scroll 130 pixels east by the wheel. The
   line still says "Dig iron clay. The open kiln turns it red", and a click digs column 16's chalk.
4. **A click at night is dropped without a word,** while the line under the picture still says "Click
   clay to dig it". Moving a house at night does give a reason.
5. **The keys' cursor never says where it is.** On each of Ochre Combe's first four columns, the
   status line is just "Dig ochre clay. The open kiln turns it orange." Someone who can't see the
   picture gets no column or depth. I read the page's live regions, and used no screen reader.
