.result { display: grid; gap: 0.9rem; animation: arrive 0.25s ease-out }
h2 { outline: none }

.marks {
  display: grid;
  grid-template-columns: repeat(4, 1fr);
  gap: 0.5rem;
  margin: 0;

  > div {
    --tone: var(--strand, var(--muted-foreground));
    padding: 0.45rem 0.65rem;
    border-radius: 8px;
    background: color-mix(in srgb, var(--tone) 11%, var(--card));
  }

  .right { --tone: var(--right) }
  dt { margin: 0; color: var(--foreground); font-size: 0.78rem; font-weight: 400 }
  dd { display: flex; align-items: center; gap: 0.25rem; margin: 0; color: var(--tone); font-weight: 700 }
}

.sheet h3:not(:first-child) { margin-top: 0.4rem; padding-top: 0.8rem; border-top: 1px solid var(--border) }

.passed-over {
  display: grid;
  gap: 0.7rem;
  margin: 0;
  padding: 0;
  list-style: none;

  li { margin: 0; padding-left: 0.8rem; border-left: 3px solid var(--right) }
  p { margin: 0; color: var(--muted-foreground); font-size: 0.88rem }
}

@keyframes arrive { from { opacity: 0; translate: 0 6px } }
@media (prefers-reduced-motion: reduce) { .result { animation: none } }
@media (max-width: 600px) { .marks { grid-template-columns: 1fr 1fr } }

.reason { margin: 0; padding-left: 0.8rem; border-left: 3px solid var(--right); font-size: 0.92rem }
