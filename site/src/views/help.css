.help { width: 50rem; max-width: calc(100vw - 2rem); }
header { display: flex; align-items: center; justify-content: space-between; margin-bottom: 1rem; }
