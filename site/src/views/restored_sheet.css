.prose .spaced { margin-top: 1.1em }

mark { padding: 0 }

.changes {
  padding: 1.25rem clamp(1rem, 2.5vw, 2rem);
  font: 1.1rem / 1.7 var(--font-paper);
}
