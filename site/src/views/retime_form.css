.comparison {
  display: grid;
  grid-template-columns: auto 1fr;
  align-items: center;
  gap: 0.25rem 0.5rem;
}

.comparison > :first-child { grid-column: 1 / -1; }
