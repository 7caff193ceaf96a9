.overlay {
  position: absolute;
  inset: 0;
  display: grid;
  grid-template-columns: var(--columns);
  pointer-events: none;
}

.overlay > div { position: absolute; inset-inline: 0; }

.selection {
  background: color-mix(in srgb, var(--primary) 11%, transparent);
  box-shadow: inset 0 0 0 1px var(--primary);
}

#cursor { border-radius: 2px; outline: 2px solid var(--muted-foreground); }
:global(#sheet:focus-within) #cursor { outline-color: var(--primary); }

#editor {
  display: block;
  width: 100%;
  height: 100%;
  min-height: 0;
  padding: 0;
  border: 0;
  border-radius: 0;
  background: var(--paper);
  font-weight: 700;
  text-align: center;
  pointer-events: auto;
}
