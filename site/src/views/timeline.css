/* The real dates and the shifted ones hang on either side of one line, with the gaps along it. */
ol {
  margin: 0;
  padding: 0;
  background: linear-gradient(var(--input) 0 0) center / 1px calc(100% - 1.4rem) no-repeat;
}

ol:empty { display: none }

li {
  display: grid;
  grid-template: "gap gap gap" "before dot after" / 1fr auto 1fr;
  align-items: center;
  column-gap: 0.7rem;
  margin: 0;
  font-variant-numeric: tabular-nums;
}

li::after {
  grid-area: dot;
  width: 0.55rem;
  height: 0.55rem;
  border-radius: 50%;
  background: var(--primary-text);
  content: "";
}

.gap {
  grid-area: gap;
  justify-self: center;
  margin: 0.25rem 0;
  background: var(--paper);
  color: var(--muted-foreground);
  font-size: 0.75rem;
  line-height: 1.2;
}

.before {
  grid-area: before;
  justify-self: end;
  font-family: var(--font-paper);
}

.after {
  grid-area: after;
  justify-self: start;
}

.order {
  display: grid;
  gap: 0.4rem;
}

.unanswered { outline: 1px solid var(--warning-mark) }
