.overlay {
  position: absolute;
  inset: 0;
  display: grid;
  grid-template-columns: var(--columns);
  pointer-events: none;
  --accent-line: light-dark(#4338ca, #a5b4fc);
}

.overlay > div { position: absolute; inset-inline: 0; }

.selection {
  background: color-mix(in srgb, var(--accent-line) 11%, transparent);
  box-shadow: inset 0 0 0 1px var(--accent-line);
}

#cursor { border-radius: 2px; outline: 2px solid var(--muted-foreground); }
:global(#sheet:focus-within) #cursor { outline-color: var(--accent-line); }

#editor, #next-entry {
  display: block;
  width: 100%;
  height: 100%;
  min-height: 0;
  padding: 0;
  border: 0;
  border-radius: 0;
  background: var(--paper);
  font-weight: 700;
  text-align: center;
  pointer-events: auto;
}

/* In a narrow column, its words take two lines. */
#next-entry {
  border: 2px dashed var(--accent-line);
  color: var(--accent-line);
  font-size: 0.7rem;
  line-height: 10px;
  white-space: normal;
}

.refused {
  --accent-line: var(--destructive);
  background: color-mix(in srgb, var(--accent-line) 25%, transparent);
}

/* The part that can be grabbed is larger than the grip that's drawn. */
.handle {
  position: absolute;
  left: calc(50% - 28px);
  z-index: 2;
  width: 56px;
  height: 14px;
  outline: none;
  cursor: ns-resize;
  pointer-events: auto;
}

/* These are scrolled to, since a range of one frame has no handles. */
#range-start, #range-end { position: absolute; left: calc(50% - 28px); width: 56px; height: var(--row); }
#range-end { bottom: 0; }

.at-start { top: -8px; }
.at-end { bottom: -8px; }

.handle::before {
  content: "";
  position: absolute;
  inset: 2px 8px;
  border: 1px solid var(--paper);
  border-radius: 5px;
  background: var(--accent-line);
}

.handle:is(:hover, :focus-visible)::before { inset: 0 2px; }

@media (pointer: coarse) {
  .handle::after { content: ""; position: absolute; inset: -8px 0; }
}

#playhead {
  z-index: 2;
  grid-column: 1 / -1;
  height: var(--row);
  border-left: 4px solid #f59e0b;
  background: #f59e0b44;
}
