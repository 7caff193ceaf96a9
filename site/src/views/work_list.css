.work-list { display: flex; flex: 1; flex-direction: column; min-height: 12rem; outline: none; }
header { display: flex; align-items: center; gap: 1rem; padding: 0.6rem 1rem; }
h2 { margin: 0; font: 700 1.1rem var(--font-script); white-space: nowrap; }
progress { flex: 1; min-width: 0; }
.segmented { flex: none; }

.groups { display: grid; align-content: start; gap: 0.5rem; padding: 0 1rem 1rem; overflow: auto; }
h3 { margin-bottom: 0.2rem; color: var(--ink); font-size: 0.8rem; }

ul {
  display: grid;
  grid-template-columns: repeat(auto-fill, minmax(4.9rem, 1fr));
  gap: 0.35rem;
  margin: 0;
  padding: 0;
  list-style: none;
}

.tile { position: relative; margin: 0; }

.tile button {
  display: flex;
  flex-direction: column;
  align-items: start;
  justify-content: space-between;
  gap: 0;
  width: 100%;
  height: 3.9rem;
  padding: 0.25rem 0.35rem 0.15rem;
  border: 1px solid var(--rule-strong);
  border-radius: 5px;
  background: var(--paper);
  color: var(--ink);
}

.tile button:hover, .showing button { border-color: var(--ink); }
.showing button { box-shadow: 0 0 0 1px var(--ink); }
.tile b { font-size: 1rem; line-height: 1.1; }
.tile small { font-size: 0.68rem; }
.tile input { position: absolute; top: 0.3rem; right: 0.3rem; margin: 0; }

.thumbnail {
  position: absolute;
  top: 0.75rem;
  left: 1.15rem;
  width: calc(100% - 2.45rem);
  height: 2rem;
}

.thumbnail path {
  fill: none;
  stroke: var(--ink);
  stroke-linecap: round;
  vector-effect: non-scaling-stroke;
}
