@import "stet/look";

@palette { color: #f2b545; gray: cool }

:root {
  --font-heading: Georgia, "Iowan Old Style", "Liberation Serif", serif;
  --font-size: 15px;
  --night: #100f2e;
  --paper: #fbf3df;
  --ink: #2b2140;
  --faded-ink: #6b5d58;
  --gold: #ffcf5c;
  --notebook-width: clamp(19rem, 27vw, 26rem);
}

body { background: var(--night); }

.venue-slippers { --facade: #8a4a4f; --neon: #ff5fa2; }
.venue-nightcap { --facade: #686d33; --neon: #dcf94a; }
.venue-seagull { --facade: #3f6f94; --neon: #4fd6ff; }
.venue-marmalade { --facade: #a35f2c; --neon: #ff9a2e; }
.venue-gables { --facade: #3f7263; --neon: #4ff0a5; }
.venue-corkscrew { --facade: #82396a; --neon: #ff5f6d; }
.venue-insomnia { --facade: #5a4d9c; --neon: #b48cff; }

.game {
  display: grid;
  grid-template:
    "masthead notebook" auto
    "stage notebook" minmax(0, 1fr)
    "desk notebook" auto
    "unsaved notebook" auto
    / minmax(0, 1fr) var(--notebook-width);
  height: 100dvh;
  background: var(--night);
}

.masthead { grid-area: masthead; display: flex; align-items: center; gap: 0.25rem; padding: 0.5rem 1rem; }
.masthead h1 { margin: 0 auto 0 0; font-size: 1.45rem; font-style: italic; color: var(--paper); }
.stage { grid-area: stage; }
.notebook { grid-area: notebook; }

.face { flex: none; width: 2.5rem; height: 2.5rem; border-radius: 50%; }

.desk {
  grid-area: desk;
  display: flex;
  align-items: center;
  gap: 0.5rem 0.75rem;
  min-height: 4.5rem;
  padding: 0.5rem 1rem;
  background: var(--night);
  outline: none;
}

.desk.noting { background: #3a2f3a; box-shadow: inset 0 3px var(--gold); }
.desk p { flex: 1; margin: 0; line-height: 1.3; color: var(--paper); }
.desk .row { --gap: 0.4rem; flex-wrap: nowrap; }

dialog.paper { width: min(42rem, 100vw - 1.5rem); max-width: none; background: var(--paper); color: var(--ink); }
dialog.confirm { color-scheme: light; background: var(--paper); color: var(--ink); }
dialog.paper h2, dialog.confirm h2 { font: 700 1.5rem var(--font-heading); }
dialog::backdrop { background: #100f2e99; backdrop-filter: none; }

/* The clues stay readable beside a dialog. */
@media (min-width: 64rem) {
  dialog.paper { right: var(--notebook-width); }
  dialog::backdrop { background: linear-gradient(to left, transparent var(--notebook-width), #100f2e99 0); }
}

.game .row > :not(.ghost, .primary, input) { background: #8f86d933; }
.game .row > :not(.ghost, .primary, input):hover { background: #8f86d955; }
.game .primary { background: var(--gold); border-color: #0002; color: var(--ink); font-weight: 700; }
.game .row > button.alarm:enabled { background: #d3372b; color: white; font-weight: 700; box-shadow: 0 0 18px #d3372b99; }
.desk .solved { font: italic 700 1.2rem/1.2 var(--font-heading); color: var(--gold); }
.desk input[type="range"] { width: 9rem; }

/* On a narrow screen, everything is in one column, and the page scrolls. */
@media (max-width: 60rem) {
  .game { grid-template: "masthead" "stage" "desk" "onward" "unsaved" "notebook" 1fr / minmax(0, 1fr); height: auto; min-height: 100dvh; }
  .masthead h1 { font-size: 1.25rem; }
  .game .notebook { border-left: none; }

  /* What's scrolled to stops clear of the warning. */
  html:has(.unsaved) { scroll-padding-block: 2.5rem; }
}

/* Where the bar is too short for its words and its buttons, each has a line. */
@media (max-width: 52rem), (60rem < width <= 72rem) {
  .desk { flex-wrap: wrap; align-content: space-between; min-height: 6.5rem; }
  .desk p { flex-basis: calc(100% - 3.25rem); }
  .desk .row { order: 1; flex: 1 0 auto; justify-content: end; }
  .desk .tools { flex: none; }
}

@media (max-width: 36rem) {
  .desk { column-gap: 0.4rem; min-height: 7rem; padding-inline: 0.6rem; }
  .desk .row { --gap: 0.2rem; }
  .desk .row > button:not(.icon) { padding-inline: 0.6rem; }
  .desk .alarm svg { display: none; }
  .desk input[type="range"] { flex: 1; width: 0; }
}

@media (max-width: 24rem) {
  .desk .row > button.icon { width: 2.2rem; min-width: 0; }
}
