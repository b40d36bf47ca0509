@import "stet/look";

@palette { color: #d9b362; gray: warm }

:root {
  --font-heading: "Iowan Old Style", "Palatino Linotype", Palatino, Georgia, "Liberation Serif", serif;
  --font-sans: "Avenir Next", "Segoe UI", Roboto, "Liberation Sans", sans-serif;
  --font-size: 0.875rem;
  --radius: 6px;
  --gold: #d9b362;
  --ivory: #f1e6cc;
  --ink: #24190d;
  --sweet: oklch(0.83 0.13 185);
  --sour: oklch(0.7 0.2 25);
}

main {
  background: radial-gradient(60rem 38rem at 50% 20rem, #2e2315, transparent) no-repeat #12100d;
  color: var(--ivory);
  overflow-x: clip;
}

h1, .panel h2, .panel p { margin: 0 }
h1 { font: italic 2rem/1.1 var(--font-heading); color: var(--gold) }

/* The views set --sourness, from 0 for pure to 1 for a wolf. */
.tinted { --tint: color-mix(in oklch, var(--sour) calc(var(--sourness) * 100%), var(--sweet)) }

.panel { display: grid; gap: 0.5rem; align-content: start }

.panel h2 {
  padding-bottom: 0.25rem;
  border-bottom: 1px solid #d9b36238;
  font: 1.1rem var(--font-heading);
  color: var(--gold);
}

.hint { font-size: 0.8125rem; line-height: 1.4; color: var(--muted-foreground) }

.room {
  display: grid;
  grid-template-columns: minmax(0, 1fr);
  gap: 1rem;
  max-width: 96rem;
  margin-inline: auto;
  padding: 1rem;
}

.intro { display: grid; gap: 0.6rem; align-content: start }
.tuner { display: grid; gap: 1.1rem; align-content: start }
.stage { position: relative; width: min(100%, 38rem); place-self: center; --under-table: 2rem }
.toolbar { position: absolute; top: 0; right: 0; display: flex }
.turns { display: flex; flex-wrap: wrap; justify-content: center; column-gap: 0.5rem }

/* She'll often tap twice running, which mustn't zoom the page. */
.turns button { touch-action: manipulation }

.instrument {
  display: grid;
  gap: 0.5rem;
  padding: 0.6rem;
  border: 1px solid #d9b36280;
  border-radius: 8px;
  background: linear-gradient(#1c2f27, #12201a);
}

/* Older messages scroll if there's no room for them. The list's own limit is an inline style. */
.toasts {
  --toasts-inset: auto 1rem 0.5rem auto;
  max-height: min(var(--room) - 0.5rem, 80dvh) !important;
  overflow-y: auto;
}

.toasts.above { --toasts-inset: 0.5rem auto auto 1rem }

.study {
  display: grid;
  grid-template-columns: repeat(auto-fit, minmax(min(100%, 26rem), 1fr));
  gap: 2rem 4rem;
  max-width: 74rem;
  margin-inline: auto;
  padding: 2rem 1rem 4rem;
}

@media (max-width: 38rem) {
  .stage { width: calc(100% + 1.5rem); margin-block: -1.25rem -0.5rem }
}

/* On a wide screen, the table and the keyboard are in view together. */
@media (min-width: 66rem) {
  .room {
    grid-template:
      "intro stage tuner" auto
      "history stage tuner" 1fr
      "instrument instrument instrument" auto / 18rem minmax(0, 1fr) 20rem;
    gap: 0.5rem 1rem;
    min-height: min(100dvh, 68rem);
    padding-inline: 1.5rem;
  }

  .intro { grid-area: intro }
  .instrument { grid-area: instrument; position: sticky; bottom: 0; z-index: 1 }
  .tuner { grid-area: tuner; gap: 0.5rem }
  .tuner .panel { gap: 0.35rem }
  .history { grid-area: history }
  .stage { grid-area: stage; width: min(100%, clamp(24rem, 100dvh - 15.5rem - var(--under-table), 52rem)) }

  /* If a panel beside the table grows, the table doesn't sink behind the instrument. */
  .stage { position: sticky; bottom: 14rem }

  /* The instrument covers the bottom of the window, so the focus has to scroll clear of it. */
  html:not(:has(.instrument :focus)) { scroll-padding-bottom: 14rem }
}

/* Here the turns fit in the table's corner, outside the circle that the wolf can reach. */
@media (min-width: 80rem) {
  .stage { --under-table: 0rem }
  .turns { position: absolute; right: min(0px, 50% - 18.75rem); bottom: -0.25rem }
  .turns { display: grid; justify-items: end }
}

@media (min-width: 66rem) and (max-height: 46rem) {
  .room { padding-block: 0.5rem }
  .stage { align-self: start; width: min(100%, max(24rem, 100dvh - 12.5rem - var(--under-table))) }
}

@media (min-width: 100rem) and (min-height: 56rem) {
  html { font-size: 115% }
}
