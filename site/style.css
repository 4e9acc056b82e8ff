@import "stet/look";

@palette { color: #4b3f86; buttons: ink }

:root {
  --radius: 10px;
  --wall: light-dark(#f3ecdd, #17141f);
  --surface: light-dark(#fffaf0, #241f31);
  --line: light-dark(#211c33, #4a4363);
  --faint: light-dark(#211c331f, #ffffff24);
  --red: #f9411f;
  --blue: #2088f8;
  --sheet-size: clamp(22rem, min(100dvh - 7.25rem, 100vw - 28rem), 60rem);
  --desk-width: calc(var(--sheet-size) + 24.75rem);

  /* The look's gray buttons are too cold for this paper. */
  --secondary: var(--faint);
}

dialog { background: var(--surface); border: 2px solid var(--line) }
html, body { background: var(--wall) }

/* Anything that belongs to one player takes its colors from these. */
.paint-red { --paint: var(--red); --paint-text: light-dark(#c42a0b, #ff8f78) }
.paint-blue { --paint: var(--blue); --paint-text: light-dark(#0b5fc0, #7dbaff) }

.page {
  width: fit-content;
  margin-inline: auto;
  padding: 0 1.25rem 1.25rem;
}

.page > header {
  display: flex;
  align-items: center;
  gap: 0.5rem;
  height: 5rem;
}

.page > header h1 { margin: 0 auto 0 0 }
.page [role="tablist"] { margin-inline-end: 0.75rem; border: 0; box-shadow: none }
.page [role="tabpanel"] { padding: 0 }

/* The sheet is on the left, and whatever else is on the desk goes down the right. */
.desk {
  display: grid;
  grid-template-columns: var(--sheet-size) minmax(0, 1fr);
  grid-template-rows: auto 1fr;
  gap: 0.875rem 1.75rem;
  align-items: start;
  width: var(--desk-width);
}

.desk > * { grid-column: 2 }

.desk > .easel {
  grid-area: 1 / 1 / span 2;
  border: 3px solid light-dark(#211c33, #8d84b0);
  box-shadow: 6px 6px 0 var(--faint);
}

.sheet {
  display: block;
  width: 100%;
  cursor: crosshair;
  touch-action: none;
  user-select: none;
}

.sheet:focus-visible { outline-offset: 5px }

.panel {
  container-type: inline-size;
  display: grid;
  gap: 0.875rem;
}

.panel > .back { justify-self: start }

.tile {
  padding: 0.875rem 1rem;
  border: 2px solid var(--line);
  border-radius: var(--radius);
  background: var(--surface);
}

:where(.tile) :is(h2, p) { margin: 0 }
:where(.tile) h2 { font-size: 1.125rem }

@media (max-width: 52rem) {
  :root { --desk-width: auto }

  .page {
    width: auto;
    max-width: 36rem;
    padding-inline: 0.625rem;
  }

  .page > header {
    flex-wrap: wrap;
    gap: 0.25rem 0.5rem;
    height: auto;
    padding-block: 0.75rem 0.5rem;
  }

  .page > header h1 { flex: 1 0 100% }
  .page [role="tablist"] { margin-inline-end: auto }

  .desk {
    grid-template: none / minmax(0, 1fr);
    gap: 0.625rem;
  }

  .desk > *, .desk > .easel { grid-area: auto }
  .desk > .easel { box-shadow: none }
}

/* The three screens and the three buttons still share a row. */
@media (max-width: 26rem) {
  .page > header { column-gap: 0.25rem }
  .page > header button { font-size: 0.875rem }
  .page [role="tablist"] { gap: 0.75rem }
}

/* On a phone that's held sideways, the sheet takes the window's height, and only the rest scrolls. */
@media (max-height: 30rem) and (min-width: 36rem) {
  :root {
    --sheet-size: min(100dvh - 4rem, 100vw - 21rem);
    --desk-width: min(var(--sheet-size) + 24rem, 100vw - 2.5rem);
  }

  .page {
    width: fit-content;
    max-width: none;
    padding: 0 0.625rem 0.625rem;
  }

  .page > header {
    flex-wrap: nowrap;
    height: 3.25rem;
    padding-block: 0;
  }

  .page > header h1 { flex: 0 1 auto; min-width: 0 }
  .page [role="tablist"] { margin-inline-end: 0 }

  .desk {
    grid-template: auto 1fr / var(--sheet-size) minmax(0, 1fr);
    gap: 0.5rem 1rem;
  }

  .desk > * { grid-column: 2 }
  .desk > .easel { grid-area: 1 / 1 / span 2; position: sticky; top: 0.5rem }
  .panel { gap: 0.5rem }
}
