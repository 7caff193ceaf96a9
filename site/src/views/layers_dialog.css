.layer-row { display: flex; flex: 1; gap: 0.25rem; }
.layer-row input { flex: 1; min-width: 0; border-left: 6px solid var(--ink); }
