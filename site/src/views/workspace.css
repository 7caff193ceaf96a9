.workspace { display: flex; flex: 1; flex-direction: column; min-height: 0; }
.half { display: flex; flex-direction: column; height: 100%; overflow: auto; }
.panel { flex: 1; min-height: 0; margin: 0; padding: 0; }
.switcher { flex: none; margin: 0; border-top: 1px solid var(--border); }
.switcher > :global(*) { flex: 1; justify-content: center; }
