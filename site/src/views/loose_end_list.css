.loose-end {
  display: grid;
  gap: 0.25rem;
  padding-top: 0.7rem;
  border-top: 1px solid var(--border);
  overflow-wrap: anywhere;
}

strong { font: 600 1.05rem var(--font-paper) }
