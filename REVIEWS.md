# Reviews

## 2027-01-08, of ca623f6

I found no fault in the spec's three rules, or in any rule that's proved. I found two small bugs.

### What I tried

All of it was on the built page, in Chromium, with mouse, key and touch events.

- About 8,900 random steps in 44 games, in the named valleys and in numbered ones: digging, putting
  back, laying, taking down, moving houses, nights, Undo, Redo and reloads. I compared the saved
  village, the figures, the cards, the focus and the warning about grass with a model of my own, and
  they never differed. That took in some 800 moves of a house, but only 20 of a family moving in.
- Held keys, typing in the picker, Undo during a drag or a night, a drag off the picture, starting
  over and getting the village back, and a finished Valley 100.
- Two tabs at once, a frozen tab, the Back button, a full browser, and damaged saves and bests.
- Moving a house and the wishes' tips, in windows from 320 to 1366 pixels wide.

### Bugs, worst first

1. **A save that's cut short loses the sound villages in it too.**
   - Input: dig in Ochre Combe, then in The Saddle, then in Broken Head. Cut the last 20 characters
     off the browser's key "potters-town", which touches only Broken Head's village, and reload.
   - Right answer: only Broken Head begins again. README.md says that "the other valleys keep their
     villages", and that "the sound villages in a damaged save are kept".
   - What it did: all three were on day 1 with 0 dug, though the notice speaks of one: "A saved
     village couldn't be read, so its valley begins again." The text was copied to
     "potters-town.unread". I cut it by hand, and a browser should seldom do so.
2. **Undo stops after 1,000 steps.**
   - Input: in a new Ochre Combe, dig the top block of column 1. Press Enter 1,002 times on the top
     block of column 11, which digs it and puts it back by turns. Then undo for as long as you can.
   - Right answer: 1,003 steps, back to 0 dug. README.md says that "Undo goes back as far as the last
     reload, change of valley or move in another tab", and gives no other limit.
   - What it did: Undo was disabled after 1,000 steps, with 1 dug and no word of why.

### For the owner to decide

I saw each of these. None breaks a stated rule, but each could hurt a player.

1. **Clicking "Move west" again can move a different house.** With an orange No. 17 and a red No. 20
   in Ochre Combe, rest the mouse on the red one's "Move west", and click three times. The red one
   goes to No. 15, then the orange one to No. 12, then the red one to No. 9, as their cards change
   places under the mouse. Should the pressed card stay put?
2. **A finger can't get a wish's tip.** The guide says "Point at a wish to see how to meet it", but on
   a phone neither a tap nor a long press shows one. Tab also shows none on a wish that it has to
   scroll into sight, such as the twelfth under "Road" in Valley 100 at 1366 by 768.
3. **A sound copy of a damaged village is saved over.** Play Valley 1, set its day to 0 in
   "potters-town" alone, and reload. The page says that the valley begins again, though
   "potters-town/Valley 1" is whole, and the next move replaces that. Should it open the copy?
4. **Damaged bests lose stars for good.** Win Valley 100, start it over, cut one character off
   "potters-town-bests" and reload: its three stars are gone. If no village has a star, the notice
   about this comes back at the next reload too.
5. **A second star can be out of reach with no warning.** In Ochre Combe, fire 24 of the 26 chalk
   blocks gray. The Linds and the Morels need five white blocks between them, and two can be made.
   The guide only says to stack a house.
6. **A refusal can be out of sight.** At 844 by 340, a phone on its side, the reason that a house
   can't be moved is above the top of the window while its buttons show, so the press seems dead.
7. **The keys' cursor forgets a click.** Click column 11, click a kiln's card, return to the picture
   and press Enter: the cursor comes out in column 1. Should "where it was" include a click?
8. **Of two moves made in two tabs at the same instant, one is lost,** with no notice. That happened
   five times in five, but it took a script to press both at once.
