# Parrot on Four Rubber Sheets

A macaw is printed from four screens of dots, in cyan, magenta, yellow and black, and each screen is a sheet of rubber. Pluck one, and interference patterns bloom across the picture until it shivers back together. The parrot is computed, and everything is drawn on 2D canvases.

    stet run --watch    # serves it at http://127.0.0.1:8080
    stet release        # writes the site to site/dist

It's written in Stet, whose pages are experimental. It has only been tried in Chromium.

## How to use it

- **Choose a sheet, and drag the print.** Pull stretches it, and Twist turns it. Short drags make the largest patterns, and a click is a flick. Each finger gets a grip of its own.
- **Pin where I let go** holds the distortion. Click a pin to pull it out. There are 24.
- **Press** sticks each sheet to the next in the stack, wherever you rub. Pull one and the others follow, until they peel apart. The Cling slider says how much they'll take.
- **Drag the tiles** to restack the sheets, or click an eye to lift one off. A lifted sheet isn't printed or pressed, but keeps the pins and the cling that it had.
- **Freeze** stops time, and the slider winds back through the last 400 moments. **Poster** makes the one on show into a PNG of 2400 × 3000 pixels.
- **Show me** performs a trick on fresh sheets. If that or Start over clears pins or cling of yours, you're offered Undo. Nothing is kept after a reload.
- It all works from the keyboard too. Press `?` for the keys.

### Why the screens start a hair apart

Printers set their screens at 15°, 75°, 0° and 45° precisely so that they don't make large patterns, and at those angles a pull shows very little. So the page opens with screens at 44.7°, 45.3°, 44.5° and 45°, where the lightest pluck blooms. The printer's angles are one click away, rosettes and all. Choosing other angles rules four new screens, and so is the one thing that changes the dots.

## The rules that it keeps

**Each layer keeps exactly the same dots, however far it's pulled.** The rubber knows nothing of the dots, and a screen can't be changed once it's made.

- Proved: for any shape of a sheet, laying a screen on it gives one spot for each dot, with the same dot, at the place where the mesh puts that dot's rubber (`Screen.spots_on`).
- Only tested: the mesh's arithmetic, that rubber stays on the frame, and turning spots into pixels. Those tests count the islands of ink on twisted, stretched and mirrored sheets. Dots stretch with the rubber, so one that's crushed flat covers nothing until it's let go.

**Overlapping inks give the same color in any stacking order.**

- Proved: any reordering of any films of ink gives exactly the same color (`any_order_gives_the_same_color`). Restacking never loses or doubles a sheet (`Stack`).
- Only tested: that the colors are the right ones, and that the printer uses that rule for each pixel. It prints all 24 orders, and compares them byte for byte.

**Two pressed layers come apart only where their pull exceeds their cling.** Pull is measured by the gap that opens at a bond in one tick, of 1/240 s.

- Proved: each tick removes exactly the bonds whose pull exceeds the cling that it's given (`Rig.step`). Grabbing, steering, letting go, pressing and pulling out pins remove none. A bond with no gap never parts (`no_gap_is_no_pull`).
- Only tested: that the pull is the gap's length, that bonded sheets move together, that they peel from the edge, and that the slider sets the cling. Start over, a trick and Undo replace the sheets altogether.

**A pin holds.**

- Proved: no tick moves the rubber under a pin, whatever hands and bonds pull on it (`Rig.step`).
- Only tested: that the distortion round the pin stays too.

Also proved: the reel never holds more than 400 moments. All the proofs are about calls that return, and none says that the page can't panic. Everything that the page shows is only tested, by page tests that read back its pixels and its figures.

    stet prove --thorough
    stet test --thorough --scripts    # needs Chromium

## The code

It's all in site/src.

| Part | Files |
|-|-|
| The picture | art/, separation, ruling |
| From dots to pixels, which runs as Wasm | screen, plate, ink, printer |
| The rubber | point, mesh, sheet, grip, hand, cling, rig |
| What can be done with it | stack, tool, thumb, trick, snapshot, reel |
| The page's state | studio, playback |
| The views | app, stage, proof_canvas, cling_marks, loupe, keys, poster, poster_dialog and the panels |

If frames come late, the print drops to 800 pixels across until the sheets are still or frozen. The opening pluck is left out for anyone who has asked for reduced motion.

Of Stet's own parts, it uses the look, icons, extra/sortable, and the dialog, toasts and shortcuts widgets. It leaves these:

- extra/zoomable scales a finished picture, which would add a false moiré, and it wants the drag for itself. The loupe prints its dots afresh.
- extra/gestures merges fingers into one pan and zoom, and here each finger needs its own grip.
- extra/undo keeps a history of a document, and the only step to undo here is clearing the table, which a toast does.
- Tooltips would hide on a phone what the hints under the controls already say.
