.note { margin: 0; color: var(--muted-foreground); font-size: 0.85rem }
.name { font: 1.05rem/1.4 var(--font-book) }

.names {
  display: grid;
  grid-template-columns: auto 1fr;
  align-items: baseline;
  gap: 0.2rem 1rem;
  margin: 0.2rem 0 0;
  padding-top: 0.7rem;
  border-top: 1px solid var(--border);

  dt { margin: 0; color: var(--muted-foreground); font-size: 0.85rem; font-weight: 400 }
  dd { margin: 0 }
}

.cards { display: grid; grid-template-columns: repeat(auto-fit, minmax(min(15rem, 100%), 1fr)); gap: 1rem; margin: 0 }
.wide-cards { grid-template-columns: repeat(auto-fit, minmax(min(28rem, 100%), 1fr)) }

.strands {
  div { padding-left: 0.8rem; border-left: 3px solid var(--strand) }
  dt { margin: 0; color: var(--strand); font-weight: 700 }
  dd { margin: 0.2rem 0 0; font-size: 0.92rem }
}

@media (max-width: 600px) { .names { grid-template-columns: 1fr } }
