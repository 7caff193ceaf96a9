.form-dialog { width: 36rem; max-width: calc(100vw - 2rem); }
.number-field { flex: 1 1 6rem; min-width: 0; }

.strip {
  position: relative;
  height: 1.9rem;
  margin: 0;
  padding: 0;
  overflow: hidden;
  border-radius: 4px;
  background: var(--paper-shade);
  list-style: none;
}

.strip li {
  container: run / inline-size;
  position: absolute;
  inset-block: 0;
  display: grid;
  place-content: center;
  margin: 0;
  overflow: hidden;
  border-right: 1px solid var(--paper);
  background: color-mix(in srgb, var(--ink) 18%, var(--paper));
  color: var(--ink);
  font-size: 0.8rem;
  font-variant-numeric: tabular-nums;
  font-weight: 700;
  transition: left 120ms, width 120ms;
}

.strip .pinned { background: var(--ink); color: var(--paper); }

/* A number is left out unless there's about a space between it and the next, border included. */
@container run (width < 1.35ch) { .strip span { display: none; } }
@container run (width < 2.35ch) { .strip .two-digits { display: none; } }
@container run (width < 3.35ch) { .strip .three-digits { display: none; } }
