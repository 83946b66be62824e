.retests { display: grid; gap: 0.4rem; margin-top: 0.5rem }
h3 { display: flex; align-items: center; gap: 0.4rem; margin: 0; font: 600 0.88rem/1.4 var(--font-sans) }
ul { display: flex; flex-wrap: wrap; gap: 0.35rem; margin: 0; padding: 0; list-style: none }

li {
  display: flex;
  align-items: center;
  gap: 0.45rem;
  margin: 0;
  padding: 0.15rem 0.65rem;
  border-radius: 1rem;
  background: color-mix(in srgb, var(--strand) 11%, var(--card));
  color: var(--strand);
  font-size: 0.85rem;
}

.more { padding-inline: 0.2rem; background: none; color: var(--muted-foreground) }
.passes { display: inline-flex; flex: none; gap: 3px }
i { width: 0.6rem; height: 0.6rem; border: 1.5px solid; border-radius: 50% }
.done { background: currentColor }
