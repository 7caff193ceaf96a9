.form-dialog { width: 36rem; max-width: calc(100vw - 2rem); }
.number-field { flex: 1 1 6rem; min-width: 0; }

.strip {
  position: relative;
  height: 1.9rem;
  margin: 0;
  padding: 0;
  overflow: hidden;
  border-radius: 4px;
  background: var(--paper-shade);
  list-style: none;
}

.strip li {
  position: absolute;
  inset-block: 0;
  display: grid;
  place-content: center;
  margin: 0;
  overflow: hidden;
  border-right: 1px solid var(--paper);
  background: color-mix(in srgb, var(--ink) 18%, var(--paper));
  color: var(--ink);
  font-size: 0.8rem;
  font-weight: 700;
  transition: left 120ms, width 120ms;
}

.strip .pinned { background: var(--ink); color: var(--paper); }
