p { text-wrap: wrap }

.spaced { margin-top: 1.1em }

.both {
  background: linear-gradient(var(--border) 0 0) center / 1px 100% no-repeat;
  font-size: 1.02rem;
}

.both .line {
  display: grid;
  grid-template-columns: 1fr 1fr;
  gap: clamp(1rem, 4vw, 3rem);
}

mark,
[role="button"] {
  border-radius: 0.25em;
  cursor: pointer;
}

[aria-current="true"] {
  outline: 2px solid var(--ink);
  outline-offset: 1px;
}
