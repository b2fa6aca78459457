.earlier {
  display: grid;
  gap: 0.4rem;
  margin: 0;
  padding: 0;
  list-style: none;
}

.earlier li {
  display: grid;
  grid-template-columns: auto 1fr;
  align-items: baseline;
  gap: 0.5rem;
  margin: 0;
  overflow-wrap: anywhere;
}

.earlier li > :last-child { font-family: var(--font-paper) }
