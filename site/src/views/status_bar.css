.status-bar {
  display: flex;
  align-items: center;
  gap: 1rem;
  padding: 0.3rem 0.75rem;
  border-top: 1px solid var(--border);
  font-size: 0.8rem;
  white-space: nowrap;
}

#selected { flex: 1; overflow: hidden; text-overflow: ellipsis; }
#level { min-width: 4.4rem; font-variant-numeric: tabular-nums; text-align: right; }
