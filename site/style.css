@import "stet/look";
@palette { color: #e6bd6a; gray: cool }

:root {
  --font-size: 14px;
  --font-heading: "Iowan Old Style", "Palatino Linotype", Palatino, Georgia, serif;
  --glass: rgb(10 22 34 / 0.8);
  --panel: rgb(10 22 34);
  --arrived: #9be3a8;
  --walking: #f2eee4;
  --gone-home: #ff8f8f;
}

html, body { margin: 0; height: 100%; overflow: hidden; background: #0d2a3a; }
main { font-variant-numeric: tabular-nums; }

canvas { position: fixed; inset: 0; width: 100%; height: 100%; touch-action: none; }
canvas.can-click { cursor: pointer; }
canvas.can-carry { cursor: grab; }
canvas.can-carry:active { cursor: grabbing; }

.cross {
  position: fixed;
  translate: -50% -50%;
  color: white;
  filter: drop-shadow(0 0 1px black) drop-shadow(0 0 1px black) drop-shadow(0 0 2px black);
  pointer-events: none;
}
.cross svg { display: block; width: 2.2rem; height: 2.2rem; }

.panel {
  padding: 0.8rem 0.9rem;
  border: 1px solid rgb(255 255 255 / 0.1);
  border-radius: 0.8rem;
  background: var(--panel);
}
/* The map can be reached between the panels, but not through one, or through the hint. */
aside > *, main > footer > *, dialog { pointer-events: auto; }
.no-gpu { position: fixed; top: 40%; left: 50%; translate: -50%; }

/* The panels keep to the top and bottom of the sea, and leave the ferry in view between them. */
aside {
  position: fixed;
  inset: 0.7rem auto 0.7rem 0.7rem;
  display: flex;
  flex-direction: column;
  justify-content: space-between;
  gap: 0.5rem;
  width: 16rem;
  pointer-events: none;
}
aside .panel, .more section { display: grid; gap: 0.6rem; font-size: 0.88rem; }
aside .panel:last-child { overflow-y: auto; }
aside h1, aside h2, .more h2 { margin: 0; font-family: var(--font-heading); font-weight: 500; line-height: 1.2; }
aside h1 { font-size: 1.3rem; }
aside h2, .more h2 { font-size: 1.1rem; }
aside p, aside dl, aside dd, .more :is(section, p, dl, dd) { margin: 0; }
aside hgroup p { margin-top: 0.2rem; font-size: 0.82rem; }
aside strong { color: var(--foreground); }

.arrived { color: var(--arrived); }
.walking { color: var(--walking); }
.gone-home { color: var(--gone-home); }
.share-bar { display: flex; height: 6px; overflow: hidden; border-radius: 3px; background: rgb(255 255 255 / 0.14); }
.share-bar span { background: currentColor; }
.roll { display: flex; justify-content: space-between; gap: 0; }
.roll dt { font-size: 0.74rem; white-space: nowrap; color: var(--muted-foreground); }
.roll dd { font-size: 1.1rem; font-weight: 600; }
.steering { display: block; padding-top: 0.5rem; border-top: 1px solid rgb(255 255 255 / 0.12); }
.steering div { display: flex; justify-content: space-between; }
.steering dt { font-size: inherit; font-weight: 400; color: var(--muted-foreground); }
.swatch { display: inline-block; width: 0.7em; height: 0.7em; margin-right: 0.45em; border-radius: 50%; }
.lens { display: flex; align-items: center; justify-content: space-between; font-size: 0.78rem; white-space: nowrap; color: var(--muted-foreground); }
.lens button { padding-inline: 0.4rem; font-size: 0.76rem; }

.history svg { width: 100%; }
.history :is(rect, path) { fill: currentColor; }
.everyone { color: rgb(255 255 255 / 0.12); }
.regulars { color: #8fc7e8; }
.detours { color: #f07ccb; }
.key { display: flex; flex-wrap: wrap; gap: 0 1rem; }
.key:has(.changed) { justify-content: space-between; gap: 0; }
.history label { font-size: 0.8rem; font-weight: 400; color: var(--muted-foreground); }

/* The button shows only while the panels leave something out, as they do for a card. */
.ledger { position: relative; }
.open-more { display: none; position: absolute; top: 0.45rem; right: 0.3rem; }
.open-more span { display: none; }

/* The town isn't dimmed behind the sheet, so that a change of colors can be seen. */
.more {
  display: grid;
  grid-template-columns: repeat(auto-fit, minmax(15rem, 1fr));
  align-items: start;
  gap: 0.6rem 2rem;
  padding: 0.5rem max(1rem, 50vw - 20rem) 1rem;
  border-radius: 0.8rem 0.8rem 0 0;
  background: var(--panel);
}
.more::backdrop { background: none; }
.more header { display: flex; grid-column: 1 / -1; align-items: center; justify-content: space-between; margin: 0; }
.more .steering, .more .history { padding: 0; border: 0; background: none; }

.portrait, .reading { position: relative; }
.portrait button, .reading > button { position: absolute; top: 0.4rem; right: 0.4rem; }
.doing { min-height: 2.8em; font-style: italic; }

/* A card that's being read keeps its heading in view, and scrolls the rest if it has to. */
aside .panel.reading { display: flex; flex-direction: column; gap: 0.3rem; min-height: 0; padding-bottom: 0.4rem; overflow: visible; }
aside:has(.reading) .steering { display: none; }
.reading hgroup { padding-right: 1.5rem; }
.reading h2 { outline: none; }
.pages { min-height: 0; margin-inline: -0.5rem; padding: 0.2rem 0.5rem; overflow-y: auto; border-radius: 0.4rem; outline-offset: -2px; scrollbar-width: thin; }
/* A glow along the bottom says that there's more, until the panel's color scrolls over it. */
.pages {
  background:
    linear-gradient(transparent, var(--panel) 60%) bottom / 100% 2rem no-repeat local,
    radial-gradient(farthest-side at bottom, rgb(255 255 255 / 0.35), transparent) bottom / 100% 0.7rem no-repeat;
}
.pages h3 { margin: 0 0 0.1rem; font: inherit; color: var(--muted-foreground); }
.sources { margin: 0 -0.35rem; padding: 0; list-style: none; }
.sources li { display: flex; align-items: center; gap: 0.2rem; margin: 0 0 0.15rem; }
.sources li > .small { flex: none; padding-inline: 0.4rem; font-size: 0.76rem; }
.entry { display: block; flex: 1; padding: 0.2rem 0.35rem; font-size: 0.84rem; line-height: 1.25; }
button.entry { border-radius: 0.4rem; background: rgb(255 255 255 / 0.06); outline-offset: -2px; }
@media (hover: hover) { button.entry:hover { background: rgb(255 255 255 / 0.12); } }
button.entry[aria-pressed=true] { background: rgb(240 124 203 / 0.18); box-shadow: inset 0 0 0 1px #f07ccb; }
.entry span, .trace span { display: block; }
.entry b, .trace b { margin-right: 0.2rem; font-weight: 600; color: #f07ccb; }
.entry small, .trace small { font-size: 0.76rem; color: var(--muted-foreground); }
.trace { display: flex; flex: none; align-items: center; min-height: 2.6rem; padding-top: 0.2rem; border-top: 1px solid rgb(255 255 255 / 0.12); outline: none; font-size: 0.8rem; line-height: 1.25; }
.trace p { flex: 1; }
.trace button { flex: none; height: 2.2rem; min-height: 0; margin-right: -0.5rem; }
.pages .crossings { margin-top: 0.4rem; border: 0; background: none; }
.crossings :is(th, td) { height: auto; padding: 0.1rem 0 0.1rem 0.4rem; background: none; font-size: 0.8rem; }
.crossings :is(th, td):first-child { padding-left: 0; }

.nameplates { position: fixed; margin: 0; padding: 0; list-style: none; pointer-events: none; }

/* A nameplate is centered on its point, but slides a little to stay whole: inside the window, and
   out from under a panel that runs along the left or the top. */
.nameplates li {
  position: fixed;
  left: var(--x);
  top: var(--y);
  margin: 0;
  padding: 0.05rem 0.5rem;
  border-radius: 1rem;
  background: var(--glass);
  font-size: 0.8rem;
  white-space: nowrap;
  translate:
    clamp(min(var(--clear-left, 0px) - var(--x), 0px), -50%, max(100vw - var(--x) - 100%, -100%))
    clamp(min(var(--clear-top, 0px) - var(--y), 60%), -50%, max(100dvh - var(--y) - 100%, -100%));
}
.nameplates .unseen { opacity: 0; }

main > footer {
  position: fixed;
  inset: auto 0.7rem 0.7rem 17.8rem;
  display: flex;
  flex-wrap: wrap;
  align-items: center;
  justify-content: flex-end;
  gap: 0.5rem;
  pointer-events: none;
}
.hint { flex: 1 1 18rem; max-width: fit-content; margin: 0 auto 0 0; padding: 0.35rem 0.9rem; border-radius: 1rem; background: var(--panel); font-size: 0.9rem; }
.toolbar { display: flex; flex: none; align-items: center; gap: 0.4rem; padding: 0.3rem 0.4rem; }
.help { width: 42rem; max-width: calc(100vw - 2rem); }
.help .shortcuts { display: grid; grid-template-columns: repeat(auto-fit, minmax(min(16rem, 100%), 1fr)); column-gap: 2rem; }
.help h2 { font-family: var(--font-heading); outline: none; }

/* ## Small windows
   Their rules are all here, in three parts. Where two set the same thing, the later one wins. */

/* ### The toolbar */

@media (width <= 66rem) {
  .open-changes { min-width: 2.25rem; }
  .open-changes span { display: none; }
}

/* A finger's larger buttons need this, beside the panels as well as on a narrow screen. */
@media (width <= 54rem) {
  .toolbar { gap: 0.1rem; padding: 0.2rem; }
  .toolbar button.small { padding-inline: 0.35rem; font-size: 0.8rem; }
}

/* Where the toolbar has one row and little room, each tool's name takes two lines, in a
   smaller type than the rule above gives it. */
@media (30rem < width <= 64rem) {
  .toolbar .tools button { width: min-content; font-size: 0.76rem; line-height: 1; white-space: normal; }
}

/* On a phone the tools have one full row, and the clock and the rest have another. */
@media (width <= 30rem) {
  .toolbar { display: grid; grid-template-columns: auto auto 1fr auto auto auto; align-self: stretch; gap: 0.25rem; }
  .toolbar > :first-child { grid-column: 1 / -1; }
  .toolbar .segmented { width: 100%; }
  .toolbar .segmented button { flex: 1; }

  @media (width <= 22rem) {
    .toolbar .icon { width: 2.25rem; min-width: 0; }
  }
}

/* ### The panels */

/* In a low window they would otherwise cover the ferry. */
@media (height <= 46rem) {
  aside .steering { display: none; }
  .open-more { display: inline-flex; }

  @media (height <= 36rem) {
    main { --clear-left: 16.9rem; }
    aside .history svg { display: none; }
  }
}

/* In a narrow one they're stacked, each across the window. page/room.stet has this width too. */
@media (width <= 48rem) {
  main { --clear-left: 0px; --clear-top: 9.5rem; position: fixed; inset: 0.5rem; display: flex; flex-direction: column; gap: 0.5rem; }
  aside { position: relative; inset: auto; flex: 1; width: auto; min-height: 0; }
  aside .history, aside .steering, aside .lens { display: none; }
  aside .reading { max-height: var(--tallest-card); }
  .open-more, .open-more span { display: inline-flex; }
  main > footer { position: relative; inset: auto; flex-direction: column; text-align: center; }
  .hint { flex: initial; margin: 0; }
}

/* ### While a card is open
   In a small window it leaves room for the map: beside it if the window is wide, and above it if it's
   tall. page/room.stet tells the camera where that room is. */

main:has(.portrait, .reading) {
  --clear-top: 0px;
  & .open-more { display: inline-flex; }

  /* It takes the room of the title and the hint. */
  @media (width <= 48rem) or (height <= 36rem) {
    & aside :is(h1, .share-bar, .lens), & .open-more span, &:not(:has(.cross)) .hint { display: none; }
    & .ledger { gap: 0.3rem; padding-block: 0.5rem; }
    & .ledger hgroup { min-width: 0; }
    & .ledger hgroup p { margin-right: 1.8rem; overflow: hidden; text-overflow: ellipsis; white-space: nowrap; }
    & .open-more { top: 0; }
    & .portrait { gap: 0.25rem; padding-block: 0.5rem; line-height: 1.25; }
    & .portrait button { top: 0; right: 0.3rem; }
    & .doing { min-height: 2.5em; }
  }

  /* On a phone that's held sideways, the panels go back to the left. */
  @media (width <= 48rem) and (orientation: landscape) {
    & aside { width: 16rem; }
    & .reading { max-height: none; }
    &:has(.portrait) .hint { position: absolute; inset: auto 0 calc(100% + 0.5rem) 16.5rem; margin-inline: auto; }
  }

  /* In the lowest windows the counts shrink, and in the narrowest of those a passenger's card hides them. */
  @media (height <= 24rem) {
    & .reading { gap: 0; padding-block: 0.4rem 0.1rem; }
    & .ledger { gap: 0; padding-block: 0.3rem; }
    & .roll dd { font-size: 0.9rem; }

    @media (width <= 30rem) {
      &:has(.portrait) .roll { display: none; }
      &:has(.portrait) .ledger { padding-block: 0.65rem; }
    }
  }
}
