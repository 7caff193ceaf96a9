.top-bar {
  display: flex;
  align-items: center;
  gap: 0.25rem;
  padding: 0.4rem 0.75rem;
  border-bottom: 1px solid var(--border);
}

.top-bar > :global(svg) { flex: none; width: 1.6rem; height: 1.6rem; color: var(--primary-text); }

.brand-name {
  margin-inline: 0.25rem 0.4rem;
  padding-right: 0.8rem;
  border-right: 1px solid var(--border);
  color: var(--primary-text);
  font-weight: 600;
  white-space: nowrap;
}

hgroup {
  display: flex;
  flex: 1;
  flex-wrap: wrap;
  align-items: baseline;
  gap: 0 0.75rem;
  min-width: 0;
  margin-left: 0.4rem;
}

h1 {
  overflow: hidden;
  font: 700 1.3rem/1.3 var(--font-script);
  text-overflow: ellipsis;
  white-space: nowrap;
}

hgroup p { margin: 0; color: var(--muted-foreground); font-size: 0.8rem; }

.recording span { max-width: 10rem; overflow: hidden; text-overflow: ellipsis; white-space: nowrap; }

.toolbar {
  display: flex;
  flex: none;
  flex-wrap: wrap;
  align-items: center;
  gap: 2px;
  padding: 0.35rem 0.5rem;
  border-bottom: 1px solid var(--border);
}

.toolbar > * { flex: none; }
.toolbar button { padding-inline: 0.6rem; }
.toolbar select { width: auto; margin-left: auto; }

@media (width < 760px) {
  .top-bar { gap: 0; padding-inline: 0.25rem; }
  .top-bar > :global(svg), hgroup p { display: none; }
  .toolbar { gap: 0; padding: 0.2rem 0.25rem; }

  .toolbar button {
    flex: 1 0 auto;
    flex-direction: column;
    gap: 0;
    height: auto;
    padding: 0.2rem 0.25rem;
    font-size: 0.7rem;
  }

  .toolbar select { padding-inline: 0.4rem 1.6rem; font-size: 0.8rem; }
}
