section { outline: none }

ul {
  display: grid;
  gap: 0.35rem;
  margin: 0;
  padding: 0;
}

li,
.kept {
  display: flex;
  align-items: center;
  gap: 0.25rem;
  margin: 0;
}

.kept { flex-wrap: wrap }

.phrase {
  flex: 1;
  font: 1.05rem var(--font-paper);
  overflow-wrap: anywhere;
}
