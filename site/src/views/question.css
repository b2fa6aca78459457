#question { outline: none }

blockquote {
  margin: 0;
  padding: 0 0 0 0.8rem;
  border-left: 3px solid var(--border);
  color: inherit;
  font: 1.05rem / 1.5 var(--font-paper);
  overflow-wrap: anywhere;
}

mark {
  padding: 0;
  background: var(--tint);
}

.choices {
  display: grid;
  gap: 0.4rem;
}

.choice {
  flex-wrap: wrap;
  justify-content: space-between;
  height: auto;
  padding: 0.55rem 0.75rem;
  border: 1px solid var(--input);
  background: none;
  text-align: start;
  white-space: normal;
}

.choice:hover { background: var(--secondary) }

.choice[aria-pressed="true"] {
  border-color: var(--primary-text);
  background: var(--selected);
}

.others {
  display: flex;
  flex-wrap: wrap;
  justify-content: space-between;
}
