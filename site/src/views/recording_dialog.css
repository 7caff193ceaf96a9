.recording { width: 30rem; max-width: calc(100vw - 2rem); }
.loaded { display: flex; align-items: center; gap: 0.5rem; }
.loaded b { flex: 1; min-width: 0; overflow-wrap: anywhere; }
