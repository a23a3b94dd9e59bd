# Reviews

## 2027-01-09, after "Hide a bean on a tray"
Two bugs, both in what covers what on a phone or a tablet. I found no wrong weight, verdict, time or medal, and no panic.

### Bugs
1. **On a touch screen, the toolbar takes a second row, and it and the hint cover the crowd.**
   - Input: open the page with a touch screen (`tab.add_touch_screen()` before `visit`) at 667 by 375, and leave the view as it is.
   - Right answer: no crown is covered. README.md says that the whole courtyard is above the hint and the toolbar, down to the last guest's crown, and excepts a sideways window only under about 660 pixels wide.
   - Seen: the toolbar is 98 pixels high in place of 52, and the hint or the toolbar lies over the places of 171 of the 200 crowns. It's 146 at 932 by 430, 136 at 1010 by 584 and 77 at 1280 by 800. With a mouse, none is covered at those sizes. No test in site/src/app.tests adds a touch screen, and three of those that look for the crowns fail with one.
2. **On an upright phone, a notice covers the buttons that the player needs next.** It goes after five seconds, or when it's closed.
   - Input: at 390 by 780 with a touch screen, choose Tea party, and tap Start and then First layout. Then tap Stop, or open the board.
   - Right answer: Stop can be seen and tapped, since the notice says "The layout can't be changed during a run. Stop it first." On the board, The festival and Close are whole and in sight, as the ticket asks.
   - Seen: the notice lies over nearly all of the toolbar's upper row. Only the lowest 6 of Stop's 32 pixels show, and a finger on its middle lands on the notice. On the board it covers the upper half of The festival and Close. A one-line notice, such as "The jar is empty until the next batch", covers the same row, and does at 320 by 568 too.

### For the owner to decide
README.md gives both of these as rules.
- **A tab that was left open can replace a better layout for good.** Open Tea party in two tabs, and win silver in the first, in 1:09. In the second, nudge a machine and Undo. After a reload the silver layout has gone, with no notice and nothing to undo, though its time is kept. The second tab also calls its own 2:02 "A new best!"
- **Most trays show Hide a bean, and refuse it,** since they have been weighed. As the page opens, that's 12 of the 16 on the floor. The ticket makes no such exception, but the spec's rule about weights calls for it.

### What I tried
All of it was on the page, in Chromium with its software GPU.
- The whole jar hidden on one tray, so that 63 cakes are found lucky at once. Four batches in a row with the jar emptied, and H and T between them. All 14 machines with all 72 belts.
- Three sessions of 600 random keys, taps, drags and changes of floor. Each then finished its batch with just the baked beans and the jar's.
- Keys under the help, a dialog opened in the middle of a drag, a drag that ends where it began, and storage that's full and then freed.
- Kept times at the edge of each medal, the medals' colors, Spilled jar's widest trails, and 16 window sizes with a touch screen and without.
