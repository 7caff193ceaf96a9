.form-dialog { width: 36rem; max-width: calc(100vw - 2rem); }
.number-field { flex: 1 1 6rem; min-width: 0; }

.strip {
  position: relative;
  height: 1.9rem;
  margin: 0;
  padding: 0;
  overflow: hidden;
  border-radius: 4px;
  background: var(--paper-shade);
  list-style: none;
}

/* However narrow a block is, it's painted inside the strip. Its padding goes under the next one, so
   that rounding leaves no hole between them. */
.strip li {
  --least-width: 1px;
  container: run / inline-size;
  position: absolute;
  inset-block: 0;
  left: min(var(--left), 100% - var(--least-width));
  box-sizing: content-box;
  min-width: var(--least-width);
  padding-right: 0.1px;
  display: grid;
  place-content: center;
  margin: 0;
  overflow: hidden;
  background: color-mix(in srgb, var(--ink) 18%, var(--paper));
  color: var(--ink);
  font-size: 0.8rem;
  font-variant-numeric: tabular-nums;
  font-weight: 700;
  transition: left 120ms, width 120ms;
}

.strip .pinned { --least-width: 3px; z-index: 1; background: var(--ink); color: var(--paper); }

/* Blocks that have no room for a line between them make a plain band. */
@container run (width >= 4px) {
  .strip li + li::before {
    content: "";
    position: absolute;
    inset: 0;
    width: 1px;
    background: var(--paper);
  }
}

/* A number is left out unless there's about a space between it and the next. */
@container run (width < calc(1.35ch + 1px)) { .strip span { display: none; } }
@container run (width < calc(2.35ch + 1px)) { .strip .two-digits { display: none; } }
@container run (width < calc(3.35ch + 1px)) { .strip .three-digits { display: none; } }
