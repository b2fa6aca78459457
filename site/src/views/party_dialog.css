.roles {
  display: flex;
  flex-wrap: wrap;
  gap: 0.25rem;
  margin-top: -0.6rem;
}

.roles button {
  border: 1px solid var(--border);
  border-radius: 1rem;
}

.aliases {
  display: grid;
  gap: 0.35rem;
}
