/* Once there's a result, the draft makes room for it. */
.has-result :global(textarea) {
  min-height: 0;
  max-height: 8.5rem;
  color: var(--muted-foreground);
  font-size: 0.95rem;
}
