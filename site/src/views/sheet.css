#sheet {
  --row: 24px;
  --dialogue: 5.5rem;
  --layer: 4.75rem;
  --columns: 4rem minmax(var(--dialogue), 1fr) repeat(var(--layers), minmax(var(--layer), 1fr));
  --least-width: calc(4rem + var(--dialogue) + var(--layers) * var(--layer));
  flex: 1;
  min-height: 0;
  overflow: auto;
  scroll-padding: 60px 0 24px 4rem;
  background: var(--paper);
  font-variant-numeric: tabular-nums;
  user-select: none;
  outline: none;
}

/* On a phone, the waveform takes its room from the layers, and not from the syllables. */
#sheet.has-sound { --dialogue: 7rem; --layer: 4.25rem; }

.frames {
  position: relative;
  min-width: var(--least-width);
  margin-bottom: 3rem;
}

/* If a drag could shorten the sheet, the browser would scroll it, and that would drag further. */
.retiming { min-height: calc(var(--max-frames) * var(--row)); }

.line {
  display: grid;
  grid-template-columns: var(--columns);
  height: var(--row);
}

.line > div {
  position: relative;
  display: flex;
  align-items: center;
  min-width: 0;
  padding-inline: 0.5rem;
  border-right: 1px solid var(--rule-strong);
  border-bottom: 1px solid var(--rule);
  white-space: nowrap;
}

.line > :first-child { position: sticky; left: 0; z-index: 1; background: var(--paper-shade); }
.line span { overflow: hidden; text-overflow: ellipsis; }
.ends-second > div { border-bottom: 2px solid var(--rule-second); }

.headings {
  position: sticky;
  top: 0;
  z-index: 3;
  height: 34px;
  min-width: var(--least-width);
  background: var(--paper-shade);
  font-size: 0.8rem;
  font-weight: 600;
}

.headings > div { justify-content: center; border-bottom: 2px solid var(--rule-second); }
.headings > .layer-heading { color: var(--ink); border-bottom: 3px solid var(--ink); }

.frame-number {
  justify-content: end;
  background: var(--paper-shade);
  color: var(--muted-foreground);
  font-size: 0.75rem;
}

.frame-number small {
  margin-right: auto;
  color: var(--foreground);
  font-size: inherit;
  font-weight: 700;
}

.syllable { justify-content: center; font: italic 600 1rem/1 var(--font-script); }
.has-sound .syllable { gap: 2px; padding-inline: 2px; }
.has-sound .syllable span { flex: 1; text-align: center; }

.wave {
  flex: 0 0 min(100% - 4.6rem, 45%);
  align-self: start;
  min-width: 0;
  height: var(--row);
  margin-right: auto;
  background: linear-gradient(var(--rule-strong) 0 0) center / 1px 100% no-repeat;
  fill: var(--rule-second);
  shape-rendering: crispEdges;
}

.mark { justify-content: center; color: var(--ink); }
.held { background: color-mix(in srgb, var(--ink) 5%, transparent); }
.exposed { background: color-mix(in srgb, var(--ink) 15%, transparent); }

/* As on paper, a line runs down the cells that a drawing is held over. */
.held::before {
  content: "";
  position: absolute;
  inset: 0 auto -1px calc(50% - 1px);
  width: 2px;
  background: color-mix(in srgb, var(--ink) 55%, transparent);
}

.pinned { background: var(--ink); color: var(--paper); }

.pinned :global(svg) {
  position: absolute;
  right: 0.4rem;
  width: 14px;
  height: 14px;
  fill: currentColor;
}
