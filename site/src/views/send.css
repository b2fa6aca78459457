.outgoing {
  max-height: 80vh;
  overflow-y: auto;
}

.alert { margin: 0 }

.note {
  margin: 0.4rem 0 0;
  padding: 0 0 0 0.8rem;
  border-left: 3px solid var(--border);
  color: inherit;
  font: italic 1rem / 1.45 var(--font-paper);
}

.alone {
  max-width: 34rem;
  margin: 3rem auto;
}
