@import "stet/look";

@palette { color: #1f6650; gray: warm }

:root {
  --font-book: "Iowan Old Style", "Palatino Linotype", Palatino, Charter, Georgia, "Liberation Serif", serif;
  --font-heading: var(--font-book);
  --page-width: 82rem;
  --gutter: clamp(0.75rem, 2vw, 1.5rem);
  --ground: light-dark(#f8f5ee, #161512);
  --right: light-dark(#1c6a45, #74d0a0);
}

/* Each strand of the marking keeps one colour, wherever it shows. */
[data-strand="facts"] { --strand: light-dark(#b0281a, #ff9c8c) }
[data-strand="names"] { --strand: light-dark(#7a36a8, #d5a8f7) }
[data-strand="order"] { --strand: light-dark(#1d5ab0, #93bdff) }
[data-strand="punctuation"] { --strand: light-dark(#8a5300, #ecbc62) }

/* The band along the top is a tibeb, the woven border of a shawl. */
body {
  padding-top: 10px;
  background:
    conic-gradient(from 45deg, #9c2f1d 25%, #e2b143 0 50%, #9c2f1d 0 75%, #e2b143 0) 0 0 / 10px 10px repeat-x,
    var(--ground);
  min-height: 100dvh;
}

h2 { margin: 0; font: 700 1.65rem/1.2 var(--font-book); letter-spacing: 0 }

.masthead, main, .colophon { max-width: var(--page-width); margin-inline: auto; padding-inline: var(--gutter) }

.masthead {
  display: flex;
  flex-wrap: wrap;
  align-items: center;
  justify-content: space-between;
  gap: 0.3rem 2rem;
  padding-block: 0.8rem;

  h1 { margin: 0; font-size: 1.5rem }
}

.colophon { padding-bottom: 1.2rem; color: var(--muted-foreground); font-size: 0.8rem }
main > [role="tabpanel"] { margin: 0; padding: 0 }

.screen {
  display: grid;
  grid-template-columns: minmax(0, 1fr);
  gap: 2.2rem;
  padding-block: 1rem 2.5rem;

  > section { display: grid; grid-template-columns: minmax(0, 1fr); gap: 0.8rem }
  > section > p { max-width: 46rem; margin: 0 }
}

.sheet {
  display: grid;
  align-content: start;
  gap: 0.45rem;
  padding: 0.9rem 1.1rem;
  border: 1px solid var(--border);
  border-radius: 10px;
  background: var(--card);

  h3 {
    margin: 0;
    color: var(--muted-foreground);
    font: 600 0.72rem/1.4 var(--font-sans);
    letter-spacing: 0.08em;
    text-transform: uppercase;
  }
}

/* The desk has the left column to itself, and stays in view beside a long list of corrections. */
.drill {
  display: grid;
  grid-template-columns: minmax(0, 1.22fr) minmax(0, 1fr);
  grid-template-rows: auto auto auto auto 1fr;
  align-items: start;
  column-gap: 1.8rem;
  padding-bottom: 1rem;

  > * { grid-column: 2; margin-bottom: 1rem }
  > .desk { grid-area: 1 / 1 / -1 }
}

.kind-choice {
  display: flex;
  align-items: center;
  gap: 0.6rem;
  color: var(--muted-foreground);

  select { width: auto }
}

.task {
  display: grid;
  gap: 0.4rem;

  p { margin: 0 }
}

.answer {
  display: grid;
  gap: 0.6rem;
  max-width: none;

  textarea { min-height: 5.6rem; font: 1.15rem/1.4 var(--font-book) }
}

@media (min-width: 1001px) and (min-height: 740px) {
  .drill > .desk { position: sticky; top: 0.75rem }
}

/* With one column, the answer stays at the foot of the window while the pages scroll behind it. */
@media (max-width: 1000px) {
  .drill { display: block }

  .answer {
    position: sticky;
    bottom: 0;
    margin-inline: calc(-1 * var(--gutter));
    padding: 0.5rem var(--gutter);
    border-top: 1px solid var(--border);
    background: var(--ground);

    textarea { min-height: 3.8rem; max-height: 7rem; font-size: 1.05rem }
  }
}
