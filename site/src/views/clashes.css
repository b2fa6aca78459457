blockquote {
  margin: 0;
  padding: 0 0 0 0.8rem;
  border-left: 3px solid var(--border);
  color: inherit;
  font: 1.05rem / 1.5 var(--font-paper);
  overflow-wrap: anywhere;
  text-align: start;
}
