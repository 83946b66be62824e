@import "stet/look";

@palette { color: #1f6650; gray: warm }

:root {
  --font-book: "Iowan Old Style", "Palatino Linotype", Palatino, Charter, Georgia, "Liberation Serif", serif;
  --font-heading: var(--font-book);
  --page-width: 82rem;
  --gutter: clamp(0.75rem, 2vw, 1.5rem);
}

/* The band along the top is a tibeb, the woven border of a shawl. */
body {
  padding-top: 10px;
  background:
    conic-gradient(from 45deg, #9c2f1d 25%, #e2b143 0 50%, #9c2f1d 0 75%, #e2b143 0) 0 0 / 10px 10px repeat-x,
    light-dark(#f8f5ee, #161512);
  min-height: 100dvh;
}

.masthead, main { max-width: var(--page-width); margin-inline: auto; padding-inline: var(--gutter) }

.masthead {
  display: flex;
  flex-wrap: wrap;
  align-items: center;
  justify-content: space-between;
  gap: 0.3rem 2rem;
  padding-block: 0.8rem;

  h1 { margin: 0; font-size: 1.5rem }
}

.drill {
  display: grid;
  grid-template-columns: minmax(0, 1.22fr) minmax(0, 1fr);
  align-items: start;
  gap: 1.8rem;
  padding-bottom: 2rem;
}

@media (max-width: 1000px) {
  .drill { grid-template-columns: minmax(0, 1fr); gap: 1rem }
}
