.overlay {
  position: absolute;
  inset: 0;
  display: grid;
  grid-template-columns: var(--columns);
  pointer-events: none;
}

.overlay > div { position: absolute; inset-inline: 0; }

.selection {
  background: color-mix(in srgb, var(--primary) 11%, transparent);
  box-shadow: inset 0 0 0 1px var(--primary);
}

#cursor { border-radius: 2px; outline: 2px solid var(--muted-foreground); }
:global(#sheet:focus-within) #cursor { outline-color: var(--primary); }
