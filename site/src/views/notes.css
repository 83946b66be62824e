.corrections {
  display: grid;
  gap: 0.85rem;
  margin: 0;
  padding: 0;
  list-style: none;

  li { display: grid; gap: 0.2rem; margin: 0; padding-left: 0.8rem; border-left: 3px solid var(--strand) }
  p { margin: 0; color: var(--muted-foreground); font-size: 0.88rem }
}

.heading { display: flex; justify-content: space-between; align-items: baseline; gap: 1rem }
.heading small { color: var(--strand); font-weight: 600 }

.change {
  display: flex;
  flex-wrap: wrap;
  gap: 0.2rem 0.5rem;
  font: 1.05rem/1.35 var(--font-book);
  overflow-wrap: anywhere;

  /* A line through the words would hide the very marks that are being corrected. */
  del, ins { padding: 0 0.3rem; border-radius: 3px; text-decoration: none }
  del { background: color-mix(in srgb, var(--strand) 11%, transparent); color: var(--strand) }
  ins { background: color-mix(in srgb, var(--right) 12%, transparent); color: var(--right) }
  del::before { content: "✗ " }
  ins::before { content: "✓ " }
}

.change:empty { display: none }
