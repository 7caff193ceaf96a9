.preview {
  display: grid;
  flex: none;
  grid-template-columns: minmax(0, 1fr);
  gap: 0.75rem;
  padding: 1rem 1rem 0.75rem;
  background: radial-gradient(ellipse at 42% 40%, #4b4238, #201d1a 75%);
  color: var(--foreground);
  container-type: inline-size;
}

.screen { display: flex; justify-content: center; gap: 0.75rem; min-width: 0; }

.paper {
  flex: 0 1 72vh;
  align-self: start;
  min-width: 0;
  overflow: hidden;
  border-radius: 6px;
  background: #fffdf6;
  box-shadow: 0 0 36px #ffe9b833;
}

.subtitle {
  height: 2.1rem;
  margin: 0;
  padding-inline: 0.5rem;
  overflow: hidden;
  color: #7c766b;
  font: italic 1.2rem/1.7rem var(--font-script);
  text-align: center;
  text-overflow: ellipsis;
  white-space: nowrap;
}

.pencil-bar {
  display: flex;
  align-items: center;
  justify-content: space-between;
  height: 2.1rem;
  padding-inline: 0.6rem 0.25rem;
  background: #f5efe0;
  color: var(--foreground);
  font-size: 0.85rem;
}

.spoken { color: #9a3412; text-decoration: underline 2px; text-underline-offset: 4px; }

/* The cards take their height from the paper, and scroll if there are too many. */
.cards {
  display: flex;
  flex: 0 0 6rem;
  flex-direction: column;
  gap: 0.5rem;
  margin: 0;
  padding: 0;
  overflow: auto;
  contain: size;
  list-style: none;
}

.cel {
  position: relative;
  display: grid;
  flex: 1 0 2.75rem;
  place-content: center;
  max-height: 8rem;
  margin: 0;
  border-top: 4px solid var(--pencil);
  border-radius: 5px;
  background: #fffdf6;
  color: var(--pencil);
  text-align: center;
  container-type: size;
}

.cel small {
  max-width: 95cqw;
  overflow: hidden;
  color: inherit;
  font-size: 0.7rem;
  text-overflow: ellipsis;
  white-space: nowrap;
}

.cel b { font: 700 min(52cqh, 48cqw) / 1 var(--font-script); font-variant-numeric: lining-nums; }

.cel :global(svg) {
  position: absolute;
  top: 2px;
  right: 4px;
  width: 14px;
  height: 14px;
  fill: currentColor;
}

.cel.pinned { background: var(--pencil); color: #fffdf6; }
.cel.bare { opacity: 0.55; }

.transport { display: flex; flex-wrap: wrap; align-items: center; gap: 0.6rem; }
.transport .primary { flex: none; width: 5.75rem; }
.transport [aria-pressed=true] { background: #ffe9b8; color: #201d1a; }
.transport > input { flex: 1; min-width: 3rem; }
.mute { flex: none; margin: 0; font-size: 0.85rem; }

#counter {
  min-width: 3.6rem;
  font-size: 0.85rem;
  font-variant-numeric: tabular-nums;
  text-align: right;
  white-space: nowrap;
}

@container (width < 26rem) {
  .screen { flex-direction: column; }
  .paper { flex: none; width: 100%; }
  .cards { flex: 0 0 3.75rem; flex-direction: row; }

  /* The slider keeps its length, and Mute and Sketch go on a second line. */
  .transport:has(.mute) > input { min-width: 40%; }
  .mute { margin-right: auto; }
}
