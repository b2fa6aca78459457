.parties {
  display: grid;
  margin: 0;
  padding: 0;
  outline: none;
  list-style: none;
}

.parties:empty { display: none }

.party {
  display: grid;
  grid-template-columns: 1fr auto;
  gap: 0.4rem;
  margin: 0;
  padding: 0.75rem 0;
  border-top: 1px solid var(--border);
}

.who {
  display: flex;
  flex-wrap: wrap;
  align-items: center;
  gap: 0.15rem 0.5rem;
  overflow-wrap: anywhere;
}

.tools { display: flex }

.usages,
.alert { grid-column: 1 / -1 }

.usages {
  display: flex;
  flex-wrap: wrap;
  gap: 0.3rem;
}

.usage {
  padding: 0.05rem 0.45rem;
  border: 1px solid var(--border);
  border-radius: 0.3rem;
  font-family: var(--font-paper);
  font-size: 0.95rem;
}

.usage small { color: var(--muted-foreground) }

.usage.unsure { border: 1px dashed var(--warning-mark) }

.usage b { color: var(--warning) }

.suggestions {
  display: flex;
  flex-wrap: wrap;
  align-items: center;
  gap: 0.35rem;
}
