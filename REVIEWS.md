# Reviews

## 2027-01-09, at ac471de, after Smooth was added

Tried in Chromium: Smooth on sheets that cling, after pulls and twists; twice over; on two sheets in a row; while frozen, wound back or holding by keyboard; on an opened study; on a phone; and with 24 pins and 1,521 spots, then Undo. Also its key with the focus on sliders, the switch and a tile's handle, and 120 random steps with Smooth among them. On the rig alone, 60 random sessions of pulls, twists and presses each ended in Smooth. The shelf, study files and the poster were read, but only tried as far as these needed them.

Nothing panicked, and no pin or study was lost. There are two bugs, both mild, and both only where the smoothed sheet clings.

Both start from this **table**, on a fresh page without the opening pluck. Points are in the print's 1,000 units. Turn on "Pin where I let go". Pin a pull of cyan from (300, 300) to (330, 310), and let it settle. Press once at (150, 150), for 37 spots. Take black.

### 1. A smoothed sheet that clings swings past flat, and isn't still in a second

- **Input:** on that table, pin a twist of black from (600, 600) to (800, 600), let it settle, and click "Smooth black".
- **Right:** "After an ordinary pull or twist, it's flat and still within a second, with no shivering" (TICKET.md). The cling doesn't stand in the way here, since black ends within 0.01 of flat with all 37 spots.
- **Seen:** black starts 115 units from flat, and swings 24 units past it, which is over three dots. After a second it's still 0.33 off, and the print goes on changing.
- A pinned pull from (600, 600) to (800, 600) doesn't swing past, but is 1.2 off after a second. One to (640, 600) is 0.24 off, where README.md promised a fifth of a unit.
- On a fresh page, pin a pull of black from (500, 500) to (560, 500), let it settle, press at (560, 560), and Smooth. The movement after the first second is tiny, but posters made at one to four seconds all differ from the final one.

### 2. The picture from before such a Smooth can't be wound back to

- **Input:** on that table, pin a pull of black from (600, 600) to (640, 600), let it settle, and save its poster. Click "Smooth black", let it settle, and wind back.
- **Right:** one moment has that poster. TICKET.md says "I can still wind back to what was there before", and README.md said that the picture before is on the reel. It is when black clings to nothing.
- **Seen:** the moments on either side of Smooth have rubber 0.32 and 2.13 units from where it was. Neither has the print or the poster that was on show.

### For the owner to decide

These look deliberate, and were all seen.

- **Plucking another sheet brings the shivering back.** On the table above, pin a pull of black from (600, 600) to (700, 600), and Smooth. A fifth of a second later, pull yellow by 10 units at (850, 150), and let go. Black is 9 units off flat about a second and a half after Smooth, and shivers for seconds more.
- **Smooth can do nothing, and not say why.** Set Cling to 10, press at (500, 500), pin a pull of black from there to (540, 500), and lift black. "Smooth cyan" leaves cyan 30 units off flat, held by a pin that isn't shown. Its hint still says "lays it flat".
- **Smooth works under "All four sheets are lifted",** if that's a moment that you've wound back to. The button is enabled, and X pulls out the present's pins, with Undo. The ticket says that it's disabled with all four lifted.
- **Undo after Smooth doesn't freeze time again.** Freeze in the middle of a swing, smooth another sheet that has a pin, and Undo. The picture comes back, and time runs on from it.
- **By keyboard, Space takes hold again after X.** In the ticket's case 5, the Space that was meant to let go starts a new hold.
- **Two notices can't be told apart.** Smooth two sheets that have a pin each. Both notices say "1 pin was pulled out.", and neither names its sheet.

## 2027-01-09, at e5f7eac, a second look that leaves Smooth aside

Tried on the built site in Chromium, with touch emulated for phones: taps, two fingers, and screens from 320 to 1,920 pixels wide. Also odd study names and poster titles, study files that were doubled, nested, reformatted or edited, renaming and deleting from two tabs, keys over the Delete question, and Undo and Redo across an opened study. A full shelf of studies with 24 pins and 9,126 bonds each came through a reload, and the one that was opened matched pixel for pixel. On the rig alone, 400 random sessions of pulls, twists, rubs and restackings all came to rest, and reopened without moving a tenth of a unit or parting any cling. No real phone or other browser was tried.

Nothing panicked, and no study was lost. There are two bugs, both only on a touch screen. Each starts on a fresh page of 390 × 844 pixels, without the opening pluck. Points are in the print's 1,000 units, and a tap is a finger that's down for 80 ms.

### 1. A tap on a frozen print pulls out a pin that isn't shown, with no Undo

- **Input:** turn on "Pin where I let go", pin a pull of black from (500, 500) to (600, 500), and turn it off again. Tap Freeze, which hides the pins. Tap the print at (600, 500).
- **Right:** time starts, the sheet gets a flick, and the pin stays, as it does after a click of the mouse there. README.md says that a touch starts time, and that "a pin holds until it's pulled out". There was no pin's head to tap.
- **Seen:** the pin is gone, the button says "No pins", and the pull springs back. There's no notice and no Undo. It happened on every try, and also when wound back, and with Press chosen.
- A study always opens frozen, so it's the likeliest way to meet this. Tap Bands, let it settle, Keep, and open the study. A tap at (780, 246), or 40 units to the right of that, leaves one of its two pins on the table. A tap 70 units away leaves both, and so does a drag. The study on the shelf is unharmed.

### 2. On a slow phone, a tap that should pin sometimes leaves no pin

- **Input:** slow Chromium's processor four times, as its developer tools can, at three pixels to the point. Turn on "Pin where I let go", and tap 20 spots that are 190 units or more apart, over a second after each other.
- **Right:** 20 pins, as 20 clicks of the mouse give at that speed. A pin is refused only when 24 are in, and then in words.
- **Seen:** 18 pins, and no notice. Each of the other two taps put its pin in, and also clicked that pin's head. Which taps fail varies. Other runs lost 3 of 16 at that speed, and 6 of 16 at eight times slower. At full speed, 1 of 44 was lost.

### For the owner to decide

These look deliberate, and were all seen.

- **A settled or frozen picture often can't be wound back to.** Pin a pull of black from (500, 500) to (560, 500), let it settle, and pin a pull of cyan. No moment has the settled print, and the nearest is 0.09 units off. Nor had any the picture that was frozen late in a swing, once it was resumed. So the first review's second bug isn't only Smooth's.
- **Winding back can give the right picture without its pin.** Hold that pull still for seven seconds before it's pinned, and Start over. Wind back one moment, and Keep. The print is the pinned one, pixel for pixel, but the study has no pin. Cling that was pressed on a still print is left out in the same way. README.md says that these belong to the next picture, but after Start over no picture has them.
- **A rub can't begin on a pin's head.** With Press and the mouse, a long rub from a pin bonds nothing. One of 10 units pulls the pin out, with no Undo.
- **Looking through studies piles up notices.** Each Open that replaces a study with pins offers its own Undo, in the same words. Nothing says which has your unkept work, and on a phone three of them cover a study's picture.
- **Cling all over makes plucking slow.** A pull ran at 53 frames a second with no cling, 13 when pressed all over, and 7 when all six pairs of sheets were pressed. That was without a GPU.
- **A large, sharp screen gets a scaled print.** At 1728 × 1000 with two pixels to the point, 1,600 pixels are stretched over 1,872, even when it's still. README.md warns that scaling adds a false moiré, and doesn't give this limit.
