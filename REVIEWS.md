# Reviews

## 2027-01-09, at ac471de, after Smooth was added

Tried in Chromium: Smooth on sheets that cling, after pulls and twists; twice over; on two sheets in a row; while frozen, wound back or holding by keyboard; on an opened study; on a phone; and with 24 pins and 1,521 spots, then Undo. Also its key with the focus on sliders, the switch and a tile's handle, and 120 random steps with Smooth among them. On the rig alone, 60 random sessions of pulls, twists and presses each ended in Smooth. The shelf, study files and the poster were read, but only tried as far as these needed them.

Nothing panicked, and no pin or study was lost. There are two bugs, both mild, and both only where the smoothed sheet clings.

Both start from this **table**, on a fresh page without the opening pluck. Points are in the print's 1,000 units. Turn on "Pin where I let go". Pin a pull of cyan from (300, 300) to (330, 310), and let it settle. Press once at (150, 150), for 37 spots. Take black.

### 1. A smoothed sheet that clings swings past flat, and isn't still in a second

- **Input:** on that table, pin a twist of black from (600, 600) to (800, 600), let it settle, and click "Smooth black".
- **Right:** "After an ordinary pull or twist, it's flat and still within a second, with no shivering" (TICKET.md). The cling doesn't stand in the way here, since black ends within 0.01 of flat with all 37 spots.
- **Seen:** black starts 115 units from flat, and swings 24 units past it, which is over three dots. After a second it's still 0.33 off, and the print goes on changing.
- A pinned pull from (600, 600) to (800, 600) doesn't swing past, but is 1.2 off after a second. One to (640, 600) is 0.24 off, where README.md promised a fifth of a unit.
- On a fresh page, pin a pull of black from (500, 500) to (560, 500), let it settle, press at (560, 560), and Smooth. The movement after the first second is tiny, but posters made at one to four seconds all differ from the final one.

### 2. The picture from before such a Smooth can't be wound back to

- **Input:** on that table, pin a pull of black from (600, 600) to (640, 600), let it settle, and save its poster. Click "Smooth black", let it settle, and wind back.
- **Right:** one moment has that poster. TICKET.md says "I can still wind back to what was there before", and README.md said that the picture before is on the reel. It is when black clings to nothing.
- **Seen:** the moments on either side of Smooth have rubber 0.32 and 2.13 units from where it was. Neither has the print or the poster that was on show.

### For the owner to decide

These look deliberate, and were all seen.

- **Plucking another sheet brings the shivering back.** On the table above, pin a pull of black from (600, 600) to (700, 600), and Smooth. A fifth of a second later, pull yellow by 10 units at (850, 150), and let go. Black is 9 units off flat about a second and a half after Smooth, and shivers for seconds more.
- **Smooth can do nothing, and not say why.** Set Cling to 10, press at (500, 500), pin a pull of black from there to (540, 500), and lift black. "Smooth cyan" leaves cyan 30 units off flat, held by a pin that isn't shown. Its hint still says "lays it flat".
- **Smooth works under "All four sheets are lifted",** if that's a moment that you've wound back to. The button is enabled, and X pulls out the present's pins, with Undo. The ticket says that it's disabled with all four lifted.
- **Undo after Smooth doesn't freeze time again.** Freeze in the middle of a swing, smooth another sheet that has a pin, and Undo. The picture comes back, and time runs on from it.
- **By keyboard, Space takes hold again after X.** In the ticket's case 5, the Space that was meant to let go starts a new hold.
- **Two notices can't be told apart.** Smooth two sheets that have a pin each. Both notices say "1 pin was pulled out.", and neither names its sheet.
