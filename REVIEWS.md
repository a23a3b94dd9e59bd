# Reviews

## 2027-01-09, after "Hide a bean on a tray"
Two bugs, both in what covers what on a phone or a tablet. I found no wrong weight, verdict, time or medal, and no panic.

### Bugs
1. **On a touch screen, the toolbar takes a second row, and it and the hint cover the crowd.**
   - Input: open the page with a touch screen (`tab.add_touch_screen()` before `visit`) at 667 by 375, and leave the view as it is.
   - Right answer: no crown is covered. README.md says that the whole courtyard is above the hint and the toolbar, down to the last guest's crown, and excepts a sideways window only under about 660 pixels wide.
   - Seen: the toolbar is 98 pixels high in place of 52, and the hint or the toolbar lies over the places of 171 of the 200 crowns. It's 146 at 932 by 430, 136 at 1010 by 584 and 77 at 1280 by 800. With a mouse, none is covered at those sizes. No test in site/src/app.tests adds a touch screen, and three of those that look for the crowns fail with one.
2. **On an upright phone, a notice covers the buttons that the player needs next.** It goes after five seconds, or when it's closed.
   - Input: at 390 by 780 with a touch screen, choose Tea party, and tap Start and then First layout. Then tap Stop, or open the board.
   - Right answer: Stop can be seen and tapped, since the notice says "The layout can't be changed during a run. Stop it first." On the board, The festival and Close are whole and in sight, as the ticket asks.
   - Seen: the notice lies over nearly all of the toolbar's upper row. Only the lowest 6 of Stop's 32 pixels show, and a finger on its middle lands on the notice. On the board it covers the upper half of The festival and Close. A one-line notice, such as "The jar is empty until the next batch", covers the same row, and does at 320 by 568 too.

### For the owner to decide
README.md gives both of these as rules.
- **A tab that was left open can replace a better layout for good.** Open Tea party in two tabs, and win silver in the first, in 1:09. In the second, nudge a machine and Undo. After a reload the silver layout has gone, with no notice and nothing to undo, though its time is kept. The second tab also calls its own 2:02 "A new best!"
- **Most trays show Hide a bean, and refuse it,** since they have been weighed. As the page opens, that's 12 of the 16 on the floor. The ticket makes no such exception, but the spec's rule about weights calls for it.

### What I tried
All of it was on the page, in Chromium with its software GPU.
- The whole jar hidden on one tray, so that 63 cakes are found lucky at once. Four batches in a row with the jar emptied, and H and T between them. All 14 machines with all 72 belts.
- Three sessions of 600 random keys, taps, drags and changes of floor. Each then finished its batch with just the baked beans and the jar's.
- Keys under the help, a dialog opened in the middle of a drag, a drag that ends where it began, and storage that's full and then freed.
- Kept times at the edge of each medal, the medals' colors, Spilled jar's widest trails, and 16 window sizes with a touch screen and without.

## 2027-01-09, a second look
Two more bugs, in both of which one press acts on two things. I found no wrong weight, verdict, time or medal, and no panic. The two bugs above are still open.

### Bugs
1. **On a touch screen, the tap that opens a card also presses the card's button that appears under the finger.** So following a tray can hide a bean, which can't be taken back, and a lantern's card can close as it opens.
   - Input: at 1280 by 800 with a touch screen (`tab.add_touch_screen()` before `visit`), pause as the page opens. Pan with a finger from (700, 150) to (400, 315), and tap the lower loader's tray, which is now at (156, 598).
   - Right answer: the tray is followed, the jar has 100, and the batch ends at 5:48 with 100 lucky, as it does when the tray is clicked with a mouse. The ticket hides a bean only by the button or H, and a game with none hidden plays as before.
   - Seen: the card opens and the jar has 99. The batch ends at 5:52, with "All 101 beans are found". It takes a bean whether the finger rests for 0 or 600 ms, and at 390 by 780 too, zoomed in with the tray at (223, 125).
   - Input, with the view untouched: at 667 by 375 with a touch screen, pause as the page opens, and tap the lantern at (286, 26).
   - Right answer: the card "Cake 7,105 is lucky", which a mouse gets there.
   - Seen: no card, in five taps out of five. That spot is where Stop following appears. At 640 by 360, two of the ten lanterns gave no card.
2. **A double click on a button of the board or the result also taps the courtyard behind it.** Undo takes back what that builds, if the player notices before a reload.
   - Input: at 1920 by 1080, pick Scale, open the board, and double-click The festival.
   - Right answer: the board closes and the layout stays as it was, as after one click. The player never aimed at the floor.
   - Seen: a scale is set down where the button was, and it's still there after a reload. With any tool, a double click on Tea party (at 1280 by 800) or on Back to planning (at 1010 by 644) gives the notice "No beans can be tossed into an order."

### For the owner to decide
- **A tap on the scoreboard can toss in beans.** At 667 by 375 it lies over the top of the platter, which shows faintly through it. A tap on the word "weighings", at (140, 84), takes 20 from the jar.
- **A tag that asks for a belt can be cut off or covered.** At 390 by 780, a scale set down at the floor's right or left edge loses over a third of its tag, so that one reads "Scale needs a belt from a loa". At 1010 by 584, a followed cake's card covers the lower half of the tag of a machine at the floor's bottom edge.
- **A pinch can move a machine,** if its first finger lands on one and slides, by 12 pixels in my try, before the second comes down. The move is kept, and can be undone. README.md says that a pinch never moves one, and its test puts both fingers down first.

### What I tried
- On the page, in Chromium with its software GPU: taps and double clicks on whatever appears or goes under them, a tap with two fingers, a drag let go over the toolbar, Enter held on a button, and keys under the board and after Undo has been disabled.
- Also there: a run that's hidden for ten minutes, loses its GPU and changes pace, which still takes 2:02. Reloads with a machine dragged against another. Windows from 1 by 1 to 8,800 device pixels wide, and the toolbar with a mouse at 19 widths.
- Without the page, for the gaps that README.md names: 600 random layouts for the orders, half of them packed tight, all came back the same from their saved text. The 392 that could start all finished, with every bean found. So did 40 batches of the festival in a row, which is nearly four hours of play.
