.filing { display: grid; gap: 0.6rem; max-width: none }
.shelf { gap: 0.25rem }

/* A reference hangs by its first word, which is the one that it's filed under. */
.entry { margin: 0; padding-left: 2.9rem; font: 1rem/1.3 var(--font-book); text-indent: -1rem }
.shelf:not([role]) .entry { padding-block: 0.25rem; padding-left: 1.5rem }

.gap {
  display: flex;
  align-items: center;
  gap: 0.55rem;
  min-height: 2rem;
  margin: 0;
  padding-inline: 0.4rem;
  border-radius: 6px;
  color: var(--right);
  cursor: pointer;

  input { margin: 0 }
  &::after { content: ""; flex: 1; border-top: 1.5px dashed var(--border) }
  &:hover, &:has(:checked) { background: color-mix(in srgb, var(--right) 12%, transparent) }
  &:has(:checked)::after { border-top: 2px solid var(--right) }
}

.own { border-radius: 6px; background: color-mix(in srgb, var(--right) 12%, transparent) }
.own b { display: block; padding: 0.25rem 0.5rem 0; color: var(--right); font: 600 0.8rem/1.5 var(--font-sans) }
.own b::before { content: "✓ " }

.wrong-gap {
  margin: 0;
  padding: 0.25rem 0.5rem;
  border-radius: 6px;
  background: color-mix(in srgb, var(--strand) 11%, transparent);
  color: var(--strand);
  font: 600 0.8rem/1.5 var(--font-sans);

  &::before { content: "✗ " }
}

@media (pointer: coarse) { .gap { min-height: 2.75rem } }
