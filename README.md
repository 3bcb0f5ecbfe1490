# Parrot on Four Rubber Sheets

This page lets you play with moiré, and save what you find as a poster. A macaw is printed from four screens of dots, in cyan, magenta, yellow and black, and each screen is a sheet of rubber. Pluck one, and interference patterns bloom across the picture until it shivers back together.

It's written in Stet, whose pages are experimental, and it has only been tried in Chromium. To run it, use one of these commands in this folder.

    stet run --watch    # serves it at http://127.0.0.1:8080
    stet release        # writes the site to site/dist

## Make your first poster

The page opens with a pluck of its own. Once that has settled, try this.

1. Drag the parrot's red neck about a finger's width to the right. You're pulling the black sheet, and rings spread over the print. Let go, and it shivers back.
2. Turn on **Pin where I let go**, and make the same drag. This time a pin goes in, and the rings stay.
3. Click **Cyan**, and then **Twist**. Drag the blue sky beside the parrot's head a little to the right. The cyan sheet turns, and gets a pin too.
4. Click **Poster**, type "Blue bands" as the title, and click **Download**. You get "Blue bands.png", which is 2400 × 3000 pixels.

Short drags make the largest patterns. Next, try **Press** to stick the sheets together, **Smooth** to flatten one, **Wind back** for a moment that you missed, and **Keep** to shelve a picture as a study. The buttons under **Show me** perform tricks. It all works from the keyboard too, and `?` lists the keys.

## What's proved, and what's only tested

What's proved holds for every input, and what's tested holds for the cases that were tried. The proofs are about calls that return, so none says that the page can't panic, and those about the page's state rest on Stet's experimental model of a page. What appears on the screen is only tested, as is anything that this section doesn't call proved. Lengths are in units, and the print is 1,000 units across.

**Each sheet keeps exactly the same dots, however far it's pulled.** It's proved that each dot is placed once, where its rubber is, and that every dot in the picture is stamped unless its stretch isn't a finite number. It's also proved that nothing else is stamped, that the printer never uses a stale plate, that it's given the rubber to within a fiftieth of a unit, that a sheet's edges stay on the frame, and that the rest keeps an eighth of its distance from each edge. The arithmetic of stretching, and the pixels that a dot inks, are only tested.

**Overlapping inks give the same color in any stacking order.** That's proved of the rule for mixing inks, and so is that restacking never loses or doubles a sheet. It's only tested that the colors are right, and that the printer uses that rule for each pixel.

**Pressed sheets come apart only where their pull exceeds their cling.** Pull is the gap that opens at a spot in one tick, which is 1/240 s. It's proved that each tick parts exactly the spots whose pull exceeds the Cling slider's strength, that nothing else parts any, and that each step up the slider clings at least a fifth harder. It's also proved that a rub joins only sheets that are on the table, under at most a tenth of the weakest cling, and bonds nothing while time is frozen. The two ends of a spot are proved to meet when it's closed, if its gap is within the strongest cling, one end is clear of the pins and the rubber has 41 units of room toward the frame. It's only tested that a press makes spots, that they close nearer to the frame, and that a whole patch moves as one and peels from its edge.

**A pin holds until it's pulled out.** It's proved that the rubber under a pin never moves, that pulling out one pin takes no other, and that a pin is refused just when 24 are in or on their way. A touch is proved to pull out a pin only if it began on that pin's shown head and stayed within its limit. It's only tested that letting go leaves a pin, that the distortion round it stays to within a unit, that a tap on a head does count, and that the limits in pixels are right. Touch was emulated, and no real phone or pen was tried.

Start over, a trick, Undo and Open replace the sheets altogether, so they're outside those two promises about cling and pins.

**Smooth pulls out every pin of the sheet in hand, and no pin of any other.** That's proved, and takes in pins that are on their way. So is that every hand leaves that sheet and no other, that no setting changes, and that Smooth itself takes no cling away. A sheet that clings to nothing is proved to be flat and still at once, unless it has no pins and the whole table is at rest, when it's left as it is. How a sheet that clings comes to rest is only tested.

**You can wind back to exactly any picture that you froze, let settle or smoothed.** It's proved that the reel holds at most 400 moments, never changes one, and forgets only the oldest when it's full, and that winding to a moment shows its shapes, angles and lifted sheets. It's also proved that a picture becomes a moment by the time the print moves on, if you froze it, left it for a second, or smoothed it when there was something to smooth. It's only tested that what's recorded is what was seen, and that the frames' times are right.

**Any moment can be saved as a poster.** It's proved that the poster is ordered with the shapes, inks and angles on show. The way from there to the file is only tested, pixel for pixel.

**Undo brings the work back.** It's proved that the sheets are put aside with their pins and cling, the stack, the angles, the sheet in hand and the Cling setting, and that restoring them puts all of that back. When Undo and Redo are offered, and that their buttons restore the right table, are only tested.

**A study opens as the picture that you kept.** It's proved that a study takes the exact shapes, pins and cling of the present or of the moment on show, that its file reads back with every number the same, and that opening it puts just those on the table. It's also proved that no study, wherever it came from, has more than 24 pins, rubber outside the frame or a sheet that clings to itself. It's only tested that a moment was given the right pins and cling, that a file's other flaws are caught, and that a study kept at rest stays within a tenth of a unit and parts no cling.

**Nothing but Delete takes a study off the shelf.** It's proved that keeping, adding and renaming never remove a file, and that a rename writes only to that study. It's only tested that a new study never overwrites another, that Delete takes only its own, and what two tabs, a full store and a damaged file do.

These commands run the checks, and the last two need Chromium.

    stet prove --thorough
    stet test --thorough --scripts
    slow/slow_phone.py    # taps in 20 pins with the processor slowed eight times

## The fine rules

### Sheets and cling

- A click on the print is a flick, and each finger gets a grip of its own. If the window loses the focus, your hands let go and leave no pin.
- Drag the tiles to restack the sheets, or click an eye to lift one off. A lifted sheet isn't printed or pressed, but keeps its pins and cling.
- Press sticks each sheet to the next in the stack, wherever you rub. In a fold, it takes just one layer. If time resumes with the button down, the rub goes on as the pointer moves from where it is then.
- Beads show the cling. They're large while Press is chosen, and otherwise cover a twenty-fifth of a patch as it was pressed. They crowd together where the rubber is squeezed.
- Dots stretch with the rubber, so one in a crease or a corner can be too faint to see until it's let go.
- Printers set their screens at 15°, 75°, 0° and 45° to avoid large patterns, so the page starts at 44.7°, 45.3°, 44.5° and 45° instead. Choosing other angles is the one thing that changes the dots.
- The opening pluck is left out for anyone who has asked for reduced motion.

### Pins

- Click or tap a pin's head to pull it out, or pull them all out with the button. A head is 36 pixels across, and a tap has to land within that. It's hidden while time is frozen or its sheet is lifted.
- A mouse may stray 4 pixels from where it went down on a head, and a finger or a pen 10. Until then nothing else happens. Any further is a drag, even if it comes back, and works as it does on bare print. So does a long press or a Ctrl-click that would have opened a menu.

### Smooth

- The sheets that cling to a smoothed one go flat with it at once, if no pin or hand holds any of them and their cling lets them all lie flat. Otherwise they ease to rest together, and any that come free on the way are flat at once.
- Where no cling parts, they go straight to rest in two fifths of a second. The smoothed sheet never swings a unit past its resting place, and is within a fifth of a unit of it in a second. That's the rubber's time, which leaves out the pause under Limits.
- While cling is still to part, or a trick's hand is on one of those sheets, they just move under more drag, and may swing. Taking hold of any of them, or moving a hand that's on one, makes them springy again.
- Like a touch, Smooth goes by the present, returns to it and starts time. So it's disabled when all four of the present's sheets are lifted, whichever moment is on show.

### Moments and posters

- A picture has settled when no sheet on the table has moved for half a second. The picture at any touch, release or other change to the rubber is a moment too, and so is a still print that's given other angles or lifted sheets. Other frames are recorded only when some rubber has moved three quarters of a unit. Freezing or waiting while nothing changes adds no moment.
- A moment is stacked as the present is. If you change the angles or an eye while wound back, that changes the picture on show and the present, but not the recorded moment. The present that you left joins the reel when you return.
- A poster's file is named by its title, without the spaces at its ends, or "Parrot.png" if that's blank.

### Undo

- You're offered Undo for ten seconds if a trick, Start over, Open, Smooth or the button that pulls out the pins clears pins or cling of yours. An opened study's count as yours. A pin that's pulled out by its head gets no Undo.
- Undo puts the whole table back with time running, and offers Redo if that clears newer pins or cling. After Smooth, neither counts the pins that the other sheets had all along.
- A reload clears the table, and keeps only the shelf.

### Studies

- Keep changes nothing on the table. A study also has the Cling setting, angles, lifted sheets, stacking order and sheet in hand. It has no hands, but a pin that's on its way is put in where its hand has got to.
- While you're wound back, the study is that moment as shown, with the pins, cling and Cling setting of when that picture first appeared. So a press or a pin that moved no rubber belongs to the next picture. If the sheet in hand is lifted in that moment, the study has the lowest sheet in hand instead.
- Open freezes time, and Resume or a touch then starts the rubber from rest. Working on a study never changes it.
- The shelf has the newest first. It holds twelve, and refuses a thirteenth unless two tabs keep at one instant. A study shows only once it's stored. One that can't be read shows as damaged, and takes up a place until it's deleted. Delete asks first.
- The shelf is stored in the browser and shared by its tabs, so clearing the site's data clears it. If one tab renames a study at the instant that another deletes it, it may come back.
- A new study is named "Study 1" and so on, one past the highest such name on the shelf, and a number above 2⁵⁶ doesn't count. You can give it a name of up to 48 characters, not counting spaces at its ends. A blank name leaves the old one.
- Download saves a study as one JSON file, and Add a file shelves it as the newest, under its own name. A file is refused if it isn't a study, is cut short, or has what the table could never hold. Cling whose ends are far apart is allowed, and parts at the first tick.

## Limits

- The print has at most 1,600 pixels across, and is scaled beyond that. If frames come late, it drops to 800 until the sheets are still or frozen.
- Cling slows the page. With no GPU, a frame took about 18 ms with no cling, and 50 ms with cling all over.
- A full reel came to 81 MB, with 24 pins and cling all over. On such a table, a study's file takes up to about 3 MB, and about a second to open if its rubber also strains at the frame.
- Smooth may pause to find where a clinging sheet will rest. The pause was 0.3 to 0.4 s with 37 spots of cling, 1.2 to 1.4 s with the processor slowed four times, and 1.9 s with 1,521 spots.
- Smooth can't flatten a sheet that cling holds to a pinned one, even a lifted one, and the page doesn't say why.
- After Start over, no moment has a last pin or press that moved no rubber.

## The code

The page is in site/src, where each file begins by saying what it's for, and each claim stands by the code that it's about. The claims about the whole page are in app.stet.

| Part | Files |
|-|-|
| The picture | art/, separation, ruling |
| From dots to pixels, which runs as Wasm | screen, plate, ink, printer |
| The rubber | point, mesh, sheet, grip, hand, cling, motion, rig, easing, rounding |
| What can be done with it | stack, tool, tap, thumb, trick |
| Moments and studies | snapshot, reel, timeline, layout, opening, study |
| The page's state | playback, shelf, and in studio/: desk, pointers, rubber, clock, setups, undo |
| The views | app, stage, proof_canvas, cling_marks, loupe, keys, darkroom, poster, poster_dialog, study_picture and the panels |
| Helpers for tests | handling.tests for the rig, and visitor.tests and shelving.tests for the page |

A study's format is recorded in saved/, so run `stet accept` after changing it.

Of Stet's own parts, the page uses the look, icons, extra/sortable, the file button from uploads, and the dialog, toasts and shortcuts widgets. It leaves these:

- extra/zoomable scales a finished picture, which would add a false moiré, and it wants the drag for itself.
- extra/gestures merges fingers into one pan and zoom, and here each finger needs its own grip.
- extra/undo keeps a document's history, and the few steps to undo here need only a toast.
- storage.records shows a change before it's stored, and a study mustn't show as kept until it is.
- Tooltips would hide on a phone what the hints under the controls already say.
