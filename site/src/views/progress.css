.scores { display: grid; grid-template-columns: repeat(auto-fit, minmax(min(15rem, 100%), 1fr)); gap: 1rem 2.5rem; margin-top: 0.6rem }

.score {
  display: grid;
  grid-template-columns: 1fr auto;
  align-items: baseline;
  gap: 0.4rem;

  b { color: var(--strand) }
  span { color: var(--muted-foreground); font-size: 0.88rem }
}

.bar {
  grid-column: 1 / -1;
  height: 0.55rem;
  border-radius: 1rem;
  background: color-mix(in srgb, var(--strand) 16%, transparent);
  overflow: hidden;

  div { height: 100%; background: var(--strand) }
}

.status-cell { display: inline-flex; align-items: center; gap: 0.5rem }
.sheet { --background: var(--card); grid-template-columns: minmax(0, 1fr); padding-block: 0.4rem }
