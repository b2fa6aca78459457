.introduction {
  display: grid;
  grid-template-columns: 1fr 1fr;
  align-items: center;
  gap: 1.25rem 3rem;
  margin: 0.5rem 0 1.75rem;
}

h1 {
  margin: 0 0 0.6rem;
  font-size: clamp(2rem, 3.4vw, 2.75rem);
  font-weight: 500;
  line-height: 1.05;
}

h1 em { color: var(--primary-text) }

.introduction > div p {
  max-width: 34rem;
  color: var(--muted-foreground);
}

.specimen {
  display: grid;
  grid-template-columns: auto 1fr;
  align-items: baseline;
  gap: 0.8rem 1.1rem;
  margin: 0;
  padding: 1.3rem 1.5rem;
  border-radius: 3px;
  background: var(--paper);
  box-shadow: var(--paper-shadow);
  rotate: -0.8deg;
}

.specimen small {
  color: var(--muted-foreground);
  font-size: 0.7rem;
  letter-spacing: 0.08em;
  text-transform: uppercase;
}

.specimen p {
  font-family: var(--font-paper);
  font-size: 1.15rem;
  margin: 0;
}

.promises {
  display: grid;
  gap: 1rem;
  margin: 0;
  padding: 0.75rem 1.1rem;
  color: var(--muted-foreground);
}

.promises li {
  display: grid;
  grid-template-columns: auto 1fr;
  gap: 0.75rem;
  margin: 0;
}

.promises :global(svg) {
  margin-top: 0.15em;
  color: var(--primary-text);
  font-size: 1.15rem;
}

@media (width < 60rem) {
  .introduction { grid-template-columns: 1fr }
}
