.reference { container-type: inline-size; margin: 0; font: 1.08rem/1.3 var(--font-book); overflow-wrap: anywhere }
.cluster { display: inline-block; margin-bottom: 0.3rem; vertical-align: top; white-space: break-spaces }

/* A long title wraps early enough to leave room for the punctuation on each side of it. */
.words {
  display: inline-block;
  max-width: calc(100cqw - 2.5rem);
  color: var(--strand, inherit);
  text-align: center;
  vertical-align: top;
  white-space: normal;
}

.words::after {
  content: attr(data-label);
  display: flex;
  justify-content: center;
  padding-top: 1px;
  border-top: 2px solid var(--strand, var(--right));
  color: var(--strand, var(--muted-foreground));
  font: 0.66rem/1.3 var(--font-sans);
  white-space: nowrap;
}

/* A label doesn't widen a short fact, which would look like a space that isn't there. */
.words:not([data-strand])::after { width: 0; min-width: 100% }

.words[data-strand] { border-radius: 3px 3px 0 0; background: color-mix(in srgb, var(--strand) 11%, transparent) }
.words[data-strand]::after { content: "✗ " attr(data-label); font-weight: 600 }
