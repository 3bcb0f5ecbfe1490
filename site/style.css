@import "stet/look";

@palette { color: #ec1872; gray: neutral; buttons: ink }

:root {
  --radius: 8px;
  --paper: #fdf9f0;
  --cyan: #2db4f0;
  --magenta: #ff4d97;
  --yellow: #fde013;
}

body { display: grid; align-content: center; min-height: 100dvh; background: #161418 }

.ink-cyan { --ink: var(--cyan); --on-ink: #161418 }
.ink-magenta { --ink: var(--magenta); --on-ink: #161418 }
.ink-yellow { --ink: var(--yellow); --on-ink: #161418 }
.ink-black { --ink: var(--paper); --on-ink: #161418 }

/* The print takes all the room that the desk leaves, in whole pixels so that it isn't resampled. */
.studio {
  --desk: 27rem;
  --mat: 16px;
  --room: min(100dvh - 2rem, 100vw - var(--desk) - 5rem);
  display: grid;
  grid-template: "print title" auto "print desk" auto "print shelf" 1fr / auto var(--desk);
  justify-content: center;
  gap: 1.125rem 2rem;
  max-width: none;
  padding: 1rem;
  background: none;
}

.masthead { grid-area: title; position: relative }
.keys { position: absolute; top: 0.5rem; right: 0 }
.masthead > p { margin: 0.25rem 0 0; color: var(--muted-foreground) }
.masthead h1 {
  margin: 0;
  font: italic 700 2.25rem/1.1 Georgia, "Iowan Old Style", "Liberation Serif", serif;
  letter-spacing: 0;
  color: var(--paper);
  text-shadow: -2px -1px var(--cyan), 2px 1px var(--magenta);
}
.masthead h1 span { font-size: 1.5rem; font-weight: 400; text-shadow: none; white-space: nowrap }

/* The print */

.mat {
  grid-area: print;
  align-self: start;
  position: sticky;
  top: 1rem;
  padding: var(--mat);
  border-radius: 3px;
  background: var(--paper);
  box-shadow: 0 12px 48px #000;
}

.stage {
  position: relative;
  width: calc(var(--room) - 2 * var(--mat));
  width: round(down, var(--room) - 2 * var(--mat), 2px);
  aspect-ratio: 1;
  user-select: none;
  -webkit-user-select: none;
  touch-action: none;
}

.print, .marks { position: absolute; inset: 0; width: 100%; height: 100% }
.marks { pointer-events: none }
.tool-pull { cursor: grab }
.tool-pull:active { cursor: grabbing }
.tool-twist { cursor: ew-resize }
.tool-press { cursor: cell }

/* This shows where the keyboard would take hold. */
.sight {
  display: none;
  position: absolute;
  width: 18px;
  height: 18px;
  translate: -50% -50%;
  border: 3px solid #fff;
  border-radius: 50%;
  box-shadow: 0 0 0 3px #161418;
  pointer-events: none;
}
.stage:focus-visible .sight { display: block }

.fingertip {
  position: absolute;
  width: 44px;
  height: 44px;
  translate: -50% -50%;
  border: 5px solid var(--ink);
  border-radius: 50%;
  box-shadow: 0 0 0 2px #fff, inset 0 0 0 2px #fff, 0 4px 12px #000;
  pointer-events: none;
}

/* A pin is a glossy bead on a larger, invisible button, whose size is in tap.stet. */
.pin {
  position: absolute;
  display: grid;
  place-items: center;
  padding: 0;
  translate: -50% -50%;
  border-radius: 50%;
  background: none;
  cursor: pointer;
}
.stage .ink-black { --ink: #26232a }
.pin::before {
  content: "";
  width: 22px;
  height: 22px;
  border: 2px solid #fff;
  border-radius: 50%;
  background: radial-gradient(circle at 35% 30%, #fff 0 8%, var(--ink) 45%);
  box-shadow: 3px 5px 6px #000c;
  transition: scale 120ms;
}
.pin:hover::before { scale: 1.25 }

.frozen {
  position: absolute;
  top: 0.75rem;
  left: 0.75rem;
  margin: 0;
  padding: 0.25rem 0.75rem;
  border-radius: 1rem;
  background: #161418;
  font-weight: 600;
  pointer-events: none;
}

.bare { position: absolute; inset: 45% 1rem auto; text-align: center; color: #5b5560; pointer-events: none }

/* The desk */

.desk { grid-area: desk; display: grid; gap: 1.375rem; min-width: 0 }
.desk section, .shelf { display: grid; gap: 0.5rem; min-width: 0 }
.desk header, .shelf header { display: flex; flex-wrap: wrap; justify-content: space-between; align-items: baseline; gap: 0 1rem }
.desk h2, .shelf h2 { margin: 0; font-size: 0.75rem; letter-spacing: 0.08em; text-transform: uppercase }
.desk small, .hint { margin: 0; font-size: 0.8125rem; line-height: 1.3; color: var(--muted-foreground) }
.desk .segmented { display: flex; width: 100% }
.desk .segmented button { flex: 1 1 auto; padding-inline: 0.5rem }
.desk .segmented [aria-pressed="true"] { background: var(--paper); color: #161418 }

.setting { display: flex; align-items: center; justify-content: space-between; gap: 0.75rem; min-height: 1.75rem }
.setting label { display: flex; align-items: center; gap: 0.5rem; white-space: nowrap }

.setting label:has([type="range"]) { flex: 1 }
.setting [type="range"] { flex: 1; width: 4rem }
.bonds { width: 11.5rem; text-align: end }

.desk .angles { grid-template-columns: minmax(0, 1fr) auto; column-gap: 1rem }
.loupe { grid-area: 1 / 2 / 5; align-self: center; padding: 4px; border-radius: 50%; background: var(--paper) }
.loupe canvas { display: block; width: 120px; height: 120px; border-radius: 50% }
.angles > :not(.loupe) { grid-column-start: 1 }
.angles .hint { min-height: 2.6em }
.readings { display: grid; grid-template-columns: repeat(4, 1fr); gap: 0; margin: 0 }
.readings div { display: block }
.readings dt { font-size: 0.75rem; color: var(--ink) }
.readings dd { margin: 0; font-weight: 600; text-align: start }

.tricks header { align-items: center; margin-block: -0.375rem }
.choices { display: flex; gap: 0.375rem }
.choices button { flex: 1 1 auto; padding-inline: 0.25rem }
.freeze, .keep button { flex: none; width: 6.5rem }
.smooth button { flex: none; min-width: 9.5rem }
.keep small, .smooth small { flex: 1 }

.sheets ul { display: grid; grid-template-columns: repeat(4, minmax(0, 1fr)); gap: 0.5rem }
.sheets li { position: relative; display: block; padding: 0; border: 0; background: none }
.tile .choose {
  display: grid;
  gap: 0;
  width: 100%;
  padding: 3px 3px 0;
  border-radius: var(--radius);
  background: var(--muted);
  color: var(--ink);
  text-align: start;
}
.tile .choose[aria-pressed="true"] { background: var(--ink); color: var(--on-ink) }
.tile canvas { width: 100%; aspect-ratio: 1; border-radius: 5px; background: var(--paper) }
.tile b { padding: 0.2rem 0.3rem; font-size: 0.8125rem }
.tile.lifted canvas { opacity: 0.2 }

/* The sheet's two small buttons sit on the top corners of its picture. */
.tile .lift, .sheets li > button {
  position: absolute;
  z-index: 1;
  top: 5px;
  width: 1.625rem;
  height: 1.625rem;
  min-width: 0;
  min-height: 0;
  padding: 0;
  border-radius: 5px;
  background-color: #161418a0;
  color: var(--paper);
}
.tile .lift { right: 5px }
.sheets li > button { left: 5px }

/* The shelf is below the desk, and scrolls past the print. */

.shelf { grid-area: shelf; align-content: start }
.shelf header { align-items: center }
.shelf ul {
  display: grid;
  grid-template-columns: repeat(auto-fill, minmax(9rem, 1fr));
  gap: 1rem 0.75rem;
  margin: 0;
  padding: 0;
  outline: none;
}
.shelf li { display: flex; flex-direction: column; gap: 0.375rem; min-width: 0; margin: 0 }
.shelf canvas { width: 100%; height: auto; aspect-ratio: 1; border-radius: 5px; background: var(--paper) }
.shelf b { font-size: 0.875rem; line-height: 1.25; overflow-wrap: anywhere }
.shelf li > footer { display: flex; margin-top: auto }
.shelf li > footer > :first-child { margin-inline-end: auto }
.damage { display: grid; place-items: center; aspect-ratio: 1; margin: 0; padding: 1rem; border: 1px dashed; border-radius: 5px; color: var(--muted-foreground); text-align: center }

/* Toasts go over the print, where they hide no control. */
.toasts { --toasts-inset: auto auto 2rem 2rem }

/* The poster */

dialog.poster { width: fit-content; max-width: calc(100vw - 1.5rem) }
dialog.poster[open] { display: flex; flex-flow: row wrap; align-items: center; justify-content: center; gap: 1.5rem }
.poster canvas { width: min(80dvh * 0.8, 100vw - 5rem); aspect-ratio: 4 / 5; margin: 0; background: var(--paper) }
.poster form { flex: 0 1 17rem }

@media (max-width: 56rem) {
  .studio {
    --mat: 8px;
    --room: min(100vw - 1.5rem, 100svh - 1.5rem, 40rem);
    display: flex;
    flex-direction: column;
    width: min(100%, 41.5rem);
    margin-inline: auto;
    padding: 0.75rem;
  }
  .mat { position: static; align-self: center }
  .keys { display: none }
  .angles .segmented { grid-column: 1 / 3 }
  .loupe { grid-row: 3 / 5 }
  .loupe canvas { width: 88px; height: 88px }
  .masthead h1 { font-size: 1.875rem }
  .masthead h1 span { font-size: 1.25rem }
}

/* On a tall phone the print stays in sight, so that the controls below it can be seen to work. */
@media (max-width: 56rem) and (max-aspect-ratio: 3 / 5) {
  html { scroll-padding-top: 100vw }
  .mat { position: sticky; top: 0; z-index: 2 }
}
