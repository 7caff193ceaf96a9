.workspace { flex: 1; min-height: 0; }
.column { display: flex; flex-direction: column; height: 100%; }
