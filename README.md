# Parrot on Four Rubber Sheets

A macaw is printed from four screens of dots, in cyan, magenta, yellow and black, and each screen is a sheet of rubber. Pluck one, and interference patterns bloom across the picture until it shivers back together. The parrot is computed, and everything is drawn on 2D canvases.

    stet run --watch    # serves it at http://127.0.0.1:8080
    stet release        # writes the site to site/dist

It's written in Stet, whose pages are experimental. It has only been tried in Chromium.

## How to use it

- **Choose a sheet, and drag the print.** Pull stretches it, and Twist turns it. Short drags make the largest patterns, and a click is a flick. Each finger gets a grip of its own.
- **Pin where I let go** holds the distortion. Click a pin to pull it out, or pull them all out with the button. There are 24.
- **A click or a tap pulls out a pin** only if it began on that pin's head while it was shown. A head is a target 36 pixels across, and is hidden while time is frozen or its sheet is lifted. A mouse may stray 4 pixels from where it went down, and a finger or a pen 10. Until then nothing else happens. Any further is a drag, even if it comes back, and works as it does on bare print and leaves the pin in. So does a long press or a Ctrl-click that would have opened a menu.
- **Press** sticks each sheet to the next in the stack, wherever you rub. Pull one and the others follow, until they peel apart. The Cling slider says how much they'll take. Nothing bonds while time is frozen, and if you resume with the button down, the rub goes on as the pointer moves from where it is then.
- **Beads** mark the cling. They're large while Press is chosen. With Pull or Twist they cover a twenty-fifth of a patch as it was pressed, so the moiré shows. They crowd together where the rubber is squeezed.
- **Drag the tiles** to restack the sheets, or click an eye to lift one off. A lifted sheet isn't printed or pressed, but keeps the pins and the cling that it had.
- **Freeze** stops time, and the slider winds back through the last 400 moments. **Poster** makes the one on show into a PNG of 2400 × 3000 pixels.
- **A picture that you froze, let settle or smoothed is a moment** once the print moves on, however little it differs from the one before. It has settled when no sheet on the table has moved for half a second. The picture at any touch, release or other change to the rubber is kept too. Other frames are recorded only when some rubber has moved three quarters of a unit. Freezing or waiting while nothing changes adds no moment.
- **A moment keeps its angles and its lifted sheets,** and is stacked as the present is. A still print that's given other angles or lifted sheets is a new moment. If you change the angles or an eye while wound back, that changes the picture on show and the present, but not the recorded moment, so winding away and back shows it as it was. The present that you left joins the reel when you return.
- **Show me** performs a trick on fresh sheets. If that, Start over or the button that pulls out the pins clears pins or cling of yours, you're offered Undo for ten seconds. It puts the whole table back as it was, and if that clears newer pins or cling, you're offered Redo. A pin that's pulled out by its head gets no Undo. A reload clears the table, and keeps only the shelf.
- It all works from the keyboard too. Press `?` for the keys.

### Smoothing one sheet

- **Smooth,** or `X`, pulls out the pins of the sheet in hand, with any that are on their way. Every hand on that sheet lets go and leaves no pin. The other sheets keep their pins and hands, and no setting changes.
- **The sheet is flat and still at once,** and so are any that cling to it, if none of them is held by a pin or a hand and their cling doesn't stop them all lying flat.
- **Smooth takes no cling away.** If cling keeps the sheet from lying flat, it and the sheets that it clings to ease to rest together, and part only where their pull exceeds their cling. If it comes free on the way, it's flat at once.
- **Where no cling parts, they go straight to rest,** in two fifths of a second. The sheet is within a fifth of a unit of its resting place in a second of the rubber's time, which leaves out any pause to find that place, and never swings a unit past it. While cling is still to part, or a trick's hand is on one of those sheets, they just move under more drag, and may swing. Taking hold of any of those sheets, or moving a hand that's on one, makes them springy again.
- **Like a touch,** it goes by the present, returns to it and starts time. So it's disabled when all four of the present's sheets are lifted, whichever moment is on show. On a table that's at rest, it does nothing more to a sheet that has no pins.
- **Undo** is offered if it pulled out pins of yours, and the notice counts only those. Redo is offered if Undo took away pins or cling, so the pins that the other sheets had all along don't count.

### Studies

- **Keep,** or `E`, shelves the picture on show as a study, and changes nothing on the table. A study has the sheets' shapes, pins, cling, Cling setting, angles, lifted sheets, stacking order and sheet in hand. No hand is kept, but a pin that's on its way is put in where its hand has got to.
- **While you're wound back,** the study is that moment as shown, with the pins, cling and Cling setting of when that picture first appeared. So a press or a pin that moved no rubber belongs to the next picture. If the sheet in hand is lifted in that moment, the study has the lowest sheet in hand instead.
- **The shelf** is below the desk, with the newest first. It holds twelve, and refuses a thirteenth, unless two tabs keep at one instant. It's stored in the browser and shared by its tabs, and a study shows only once it's stored. One that can't be read shows as damaged, and takes up a place until it's deleted. Delete asks first. A browser that clears the site's data clears the shelf too, so download what matters.
- **Names** are "Study 1" and so on, one past the highest such name on the shelf. A number above 2⁵⁶ doesn't count. You can give one up to 48 characters, not counting spaces at its ends, and a blank name leaves the old one.
- **Open** puts a study on the table with time frozen. Resume or a touch starts the rubber from rest. Undo and Redo are offered as for Start over, and the study's pins and cling count as yours. Working on it never changes the study.
- **Download** saves a study as one JSON file, and **Add a file** shelves it as the newest, under its own name. A file is refused if it isn't a study, is cut short, or has what the table could never hold.

### Why the screens start a hair apart

Printers set their screens at 15°, 75°, 0° and 45° precisely so that they don't make large patterns, and at those angles a pull shows very little. So the page opens with screens at 44.7°, 45.3°, 44.5° and 45°, where the lightest pluck blooms. The printer's angles are one click away, rosettes and all. Choosing other angles rules four new screens, and so is the one thing that changes the dots.

## Limits

- The print has at most 1,600 pixels across, and is scaled beyond that. If frames come late, it drops to 800 until the sheets are still or frozen.
- Cling slows the page. With no GPU, a frame took about 18 ms with no cling, and 50 ms with cling all over.
- A full reel came to 81 MB, with 24 pins and cling all over. On such a table, a study's file takes up to about 3 MB, and about a second to open if its rubber also strains at the frame.
- Smooth may pause to find where a clinging sheet will rest. The pause was 0.3 to 0.4 s with 37 spots of cling, 1.2 to 1.4 s with the processor slowed four times, and 1.9 s with 1,521 spots.
- Smooth can't flatten a sheet that cling holds to a pinned one, even a lifted one, and the page doesn't say why.
- After Start over, no moment has a last pin or press that moved no rubber.

## The rules that it keeps

The print is 1,000 units across, and time moves in ticks of 1/240 s. A bond is one spot where two sheets cling. A hand is any grip on a sheet, yours or a trick's. The rig is the four sheets with their pins, bonds and hands, and the reel is the moments that you can wind back to.

**Each layer keeps exactly the same dots, however far it's pulled.** The rubber knows nothing of the dots, and a screen can't be changed once it's made. Dots stretch with the rubber, so one that's edge-on in the crease of a fold, or squeezed into a corner, can be too faint to see until it's let go.

- Proved: on any shape, each dot gets one spot, at the place where the mesh puts that dot's rubber (`Screen.spots_on`). Every spot whose middle is in the picture is stamped, however it's stretched, and nothing but the screen's spots is (`Plate.new`).
- Proved: the printer's screens depend on the parrot and the angles alone, and a plate that it remembers equals a fresh one (`Printer`). What it's given of a sheet is within a fiftieth of a unit of the rubber (`a_snapshot_keeps_each_node`). A sheet's edges stay on the frame, and the rest keeps at least an eighth of its distance from each edge, so the frame flattens no dots (`Sheet`).
- Only tested: the mesh's arithmetic, that no position is ever NaN, and the pixels that a stamp inks. Each of a screen's 20,000 dots is printed alone and checked for its place and its ink, and the whole plate has to be their sum. That's done after a pull to the frame, a pull from corner to corner, a quarter turn and a pull against a pin.

**Overlapping inks give the same color in any stacking order.**

- Proved: any reordering of any films of ink gives exactly the same color (`any_order_gives_the_same_color`). Restacking never loses or doubles a sheet (`Stack`).
- Only tested: that the colors are the right ones, and that the printer uses that rule for each pixel. It prints all 24 orders and compares them byte for byte, and it has to agree with a plain printer that remembers nothing.

**Two pressed layers come apart only where their pull exceeds their cling.** Pull is measured by the gap that opens at a bond in one tick.

- Proved: each tick removes exactly the bonds whose pull exceeds the cling that the slider is set to (`Rig.step`, `step_rig`), and nothing else that's done to the rig removes any (`Rig`). The page ticks the rig only from its clock, by way of `step_rig` (app.stet). The pull is the distance between a bond's ends (`pull_is_the_distance`), so a bond with no gap never parts.
- Proved: a new bond starts with at most a tenth of the weakest cling, and joins two different sheets that are on the table (`rub`). Each step up the slider clings at least a fifth harder (`a_higher_setting_clings_harder`).
- Proved: a rub changes nothing while time is frozen (`rubber.rub`), and nothing else on the page makes bonds, but for a trick on its own fresh sheets and a study that's opened (app.stet).
- Proved: each tick closes every bond that's left, and closing one makes its ends meet (`Bond.close`). They're proved to meet only if the gap is at most 10 units, which is the strongest cling, one end is clear of the pins, and the rubber has 41 units of room toward the frame. On flat sheets with no pins, every spot that's 50 units or more from the frame has that room (`flat_sheets_have_room`).
- Only tested: the spots that are nearer to the frame than that. Each spot along the four edges is opened and closed on flat sheets, and a patch by each edge is pulled along it.
- Only tested: what a whole patch does, since closing one bond reopens its neighbors a little. Folded sheets that are pressed while they lie still stay still and never part, a dragged patch moves as one and peels from its edge, and each setting of the slider takes a longer drag. That a press makes bonds is only tested too: each spot under the thumb gets one, however the sheets are stretched or stacked. In a fold, it bonds just one layer.

**A pin holds until it's pulled out.**

- Proved: whatever else is done to the rig, every pin is still there afterward, with the rubber under it exactly where it was (`Rig`). Pulling one out removes that pin and no other, and the page does so only through the studio's `remove_pin`, `remove_all_pins` and `smooth` (app.stet).
- Proved: a hand that leaves a pin puts it through the rubber that it held (`Rig.step`), and a pin is refused just when 24 are in or on their way (`Stroke.pin`).
- Only tested: that letting go tells the hand to leave its pin, and that the distortion round the pin stays too, to within a unit for a drag of any length.

**A touch pulls out a pin only if it's a click or a tap that began on that pin's head while it was shown.**

- Proved: a touch begins as a tap only within reach of a pin whose sheet is on show, with time running (`mouse_or_finger_down`). It stays one only while each move is within its limit, and meanwhile it bonds and moves nothing. No move turns a drag into a tap (`drag`). Releasing a tap pulls out the pin that it began on, and releasing any other touch pulls out none (`end_touch`). The only other way to pull out one pin is its button's click (app.stet).
- Only tested: that the button heeds only the keyboard's click, the limits in pixels, that a tap on a head does count, and that a drag from one works as it does on bare print. Gestures are drawn at random, for a mouse and for a finger. Touch was emulated, and no real phone or pen was tried.

Start over, a trick, Undo and Open replace the sheets altogether, so they're outside the rules about cling and pins. The sheets that they put on the table keep them. It isn't proved that nothing else on the page replaces the sheets.

**Smooth pulls out every pin of the sheet in hand, and no pin of any other.**

- Proved: afterward that sheet has no pin, and no hand that could leave one. Every other sheet has the same hands and the same pins, with the rubber under them where it was (`is_smoothed`). The angles, stack, sheet in hand, tool and settings are unchanged, and time isn't frozen. With all four sheets lifted, Smooth leaves the sheets and the freeze alone (`setups.smooth`).
- Proved: a sheet that clings to nothing is flat and still at once, and the other three aren't touched (`is_smoothed`). But if it has no pins and the whole table has come to rest, it's left as it is.
- Proved: Smooth itself removes no bond, and leaves each with the pull that it had, or with at most a tenth of the weakest cling (`is_smoothed`). Cling can still peel afterward, by the rule above.
- Only tested: how the rubber moves when the smoothed sheet clings. That includes which other sheets go flat with it, how it eases to rest, and that it's springy again for a hand. On tables that are drawn at random, each node has to keep within a unit of the straight way to its resting place, and no more cling may part than under drag alone. While the sheets glide, each bond's gap goes evenly from what it was to what it will be at rest.
- Only tested: that time moves on after Smooth, that letting go of the pointer then leaves no pin, and that a flat, still sheet adds no moment.

**A moment that you wind back to shows the picture that you saw then.**

- Proved: the reel holds at most 400 moments, a recorded one never changes, and only the oldest of a full reel is forgotten (`Reel`, `Timeline`). None is added or forgotten while you're wound back (`Timeline`).
- Proved: winding to a moment puts its shapes, angles and lifted sheets on show, and leaves the present's picture alone. Returning shows the present. A change of angles or of an eye is made to the picture on show and to the present's, and alters nothing else in either picture (`Timeline`).
- Only tested: that what's recorded is what was seen, and that the views go by the moment on show. Sessions of random steps are watched frame by frame, and compared with the whole reel. Tests also check after every event that the timeline's present has the table's angles and lifted sheets.

**You can wind back to exactly any picture that you froze or let settle,** until the reel forgets it as its oldest.

- Proved: Freeze makes the present's picture owed to the reel, and adds no moment by itself (`freeze`). The picture before a Smooth is owed or already kept, unless there was nothing to smooth (`setups.smooth`). Whatever is done next, an owed picture stays owed or becomes the newest moment (`Timeline`). A frame that moves the print a second or more after the last one that did keeps the picture before it (`playback.advance`).
- Only tested: the clock behind that, which sheets count as moving the print, that a picture which appears while time is frozen is owed too, and the pixels. Sessions of random steps note each such picture, and then look for it on the reel.

**Any moment can be saved as a poster.**

- Proved: a poster is ordered with the shapes, the inks and the angles that are on show (`open`), and `print_once` prints the order that it's given.
- Only tested: that the order takes in the whole print, the way from that order to the file, and the caption. The downloaded PNG is decoded, and its print is compared pixel for pixel, with sheets lifted, at other angles and distorted.

**Undo brings the work back.**

- Proved: the sheets with their pins and bonds, the stacking order, the lifted sheets, the angles, the sheet in hand and the cling setting are all put aside (`setup`), and all put back (`restore`). Bringing a table back first puts aside the one that it replaces (`swap_in`, app.stet). Pulling out all the pins or smoothing a sheet first puts the table aside, with every pin where it was (`remove_all_pins`, `setups.smooth`).
- Only tested: when Undo and Redo are offered, what they say, that a pin on its way comes back, and that their buttons restore what was put aside. Each button on the desk that takes pins away is tried.

**A study opens as the picture that you kept.**

- Proved: what's taken from the table has each sheet's exact shape, every bond, every pin that's in or on its way, and no other pin (`Rig.layout`). A study takes that and the Cling setting from the present, or from the moment that's wound back to, with the angles and lifted sheets on show and the present's order (`work_on_show`). Changing the angles or an eye while wound back leaves that moment's pins, cling and setting alone (`Timeline`).
- Proved: any study's file reads back as that study, with every number the same (`Study.file_text`, `read`).
- Proved: opening puts just those shapes, pins and bonds on the table, with no hands, and with the study's setting, angles, stack and sheet in hand. Time is then frozen, and the work counts as yours (`opening.laid_out`, `setups.open`).
- Only tested: that each moment is given the pins, cling and setting of when it first appeared, the way through the browser's storage, and the pixels. Posters are compared byte for byte after a reload and in another browser, and studies from sessions of random steps are opened and compared with what was on show.
- Only tested: that a study that was kept at rest stays within a tenth of a unit and parts no cling, even where it strains at its bonds or at the frame.

**Whatever you open, the table could have held.**

- Proved: no study, wherever it came from, has more than 24 pins, rubber outside the frame or a sheet that clings to itself (`Study`, `Layout.flaw`). It's opened onto an ordinary rig, so the proofs above about dots, pins and cling cover it.
- Only tested: the other flaws, such as a pin with a grip that no hand has, and that nothing that the tools make is refused. A bond whose ends are far apart isn't a flaw, and parts at the first tick.

**Nothing but Delete takes a study off the shelf.**

- Proved: the page stores files in just three places (app.stet). Keeping or adding a study and renaming one never remove a file, and a rename writes only under that study's key (`shelve`, `store_renamed`). A tab that has counted twelve stores no more.
- Only tested: that a new study gets a key of its own, that Delete asks first and takes only its study, and all that two tabs, a full store and a damaged file do. If one tab renames a study at the instant that another deletes it, it may come back.

The proofs are about calls that return, and none says that the page can't panic. Those about the page's own state rest on Stet's model of a page, which is experimental. Everything that the page shows is only tested, by page tests that read back its pixels and its figures.

    stet prove --thorough
    stet test --thorough --scripts    # needs Chromium
    slow/slow_phone.py                # taps in 20 pins with the processor slowed eight times

## The code

It's all in site/src.

| Part | Files |
|-|-|
| The picture | art/, separation, ruling |
| From dots to pixels, which runs as Wasm | screen, plate, ink, printer |
| The rubber | point, mesh, sheet, grip, hand, cling, motion, rig, easing, layout, opening, and rounding, which has only lemmas |
| What can be done with it | stack, tool, tap, thumb, trick, snapshot, reel, timeline, study |
| The page's state | studio/, playback, shelf |
| The views | app, stage, proof_canvas, cling_marks, loupe, keys, darkroom, poster, poster_dialog, study_picture and the panels |

The opening pluck is left out for anyone who has asked for reduced motion.

A study's format is recorded in saved/, so run `stet accept` after changing it.

Of Stet's own parts, it uses the look, icons, extra/sortable, the file button from uploads, and the dialog, toasts and shortcuts widgets. It leaves these:

- extra/zoomable scales a finished picture, which would add a false moiré, and it wants the drag for itself. The loupe prints its dots afresh.
- extra/gestures merges fingers into one pan and zoom, and here each finger needs its own grip.
- extra/undo keeps a history of a document, and the only steps to undo here are clearing the table, opening a study, smoothing a sheet and pulling out the pins, which a toast does.
- storage.records shows a change before it's stored, and a study mustn't show as kept until it is. The shelf uses Storage's files directly.
- Tooltips would hide on a phone what the hints under the controls already say.
