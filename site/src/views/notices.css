.blocked {
  justify-items: center;
  max-width: 34rem;
  margin: 3rem auto;
  padding: 2.5rem 2rem;
  text-align: center;
}

h2 { font: 600 1.6rem var(--font-paper) }

.onward { min-height: 2.6rem }
