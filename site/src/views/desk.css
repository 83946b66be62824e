/* Paper stays paper in dark mode, so the desk has colours of its own. */
.desk {
  --paper: #fbf6e9;
  --ink: #2a241b;
  --faint-ink: #675c49;
  --rubric: #9c2f1d;
  display: grid;
  gap: 1.1rem;
  padding: 1rem 1.4rem 1.4rem;
  border-radius: 14px;
  background: radial-gradient(120% 90% at 30% 0%, #2c5f4e, #16382e);
  color: var(--ink);
}

.spread { display: grid; grid-template-columns: 1fr 1fr; gap: 1.1rem }
figure { display: grid; grid-template-rows: auto 1fr; gap: 0.45rem; margin: 0; min-width: 0 }

figcaption {
  margin: 0;
  color: #cfe3d8;
  font-size: 0.7rem;
  letter-spacing: 0.1em;
  text-transform: uppercase;
}

.leaf {
  display: flex;
  flex-direction: column;
  gap: 0.7rem;
  min-height: 28rem;
  padding: 1.6rem 1.4rem;
  border-radius: 2px 5px 5px 2px;
  background: linear-gradient(90deg, #0000001a, transparent 5%), var(--paper);
  box-shadow: 0 1px 0 #d9cfb6, 0 2px 0 #bfb496, 0 12px 22px #0007;
  color: var(--ink);
  font: 0.95rem/1.35 var(--font-book);
  text-align: center;
}

.line { display: block }
.look-byline .line { display: inline }

.look-series { color: var(--faint-ink); font-size: 0.85rem }
.look-series:not(.kind-thesis *) { padding-bottom: 0.6rem; border-bottom: 1px solid #0003 }
.look-heading { font-size: 1.05rem; font-weight: 600; letter-spacing: 0.05em }
.look-title { margin-top: auto; color: var(--rubric); font-size: 1.7rem; line-height: 1.12; text-wrap: balance }
.look-subtitle { font-size: 1.02rem; font-style: italic; text-wrap: balance }
.look-statement, .look-credit { color: var(--faint-ink); font-size: 0.88rem; text-wrap: balance }
.look-byline { margin-top: 0.6rem; font-size: 1.1rem; text-wrap: balance }
.look-imprint { letter-spacing: 0.04em }
.look-small_print { font-size: 0.85rem; line-height: 1.55 }
.look-summary { display: grid; gap: 0.6rem; color: var(--faint-ink); font-size: 0.8rem }

/* The emblem is a diamond within a diamond, as on a woven border. */
.look-emblem { margin-top: auto; padding-block: 0.6rem }

.look-emblem .line {
  width: 1.3rem;
  height: 1.3rem;
  margin: auto;
  border: 1.5px solid var(--rubric);
  padding: 3px;
  background: var(--rubric) content-box;
  rotate: 45deg;
}

.kind-book .back .leaf { justify-content: end; text-align: start }

.kind-chapter .back .leaf { gap: 1.3rem }
.kind-chapter .look-heading { margin-block: 1.6rem 0.6rem }

.look-contents, .look-marked_entry {
  position: relative;
  display: grid;
  grid-template-columns: 1fr auto;
  gap: 0.15rem 0.8rem;
  text-align: start;

  .line:nth-of-type(1) { grid-column: 1 / -1; font-size: 1.05rem }
  .line:nth-of-type(2) { font-style: italic }
}

.look-marked_entry { margin: 0.5rem -0.7rem 0; padding: 1rem 0.7rem 0.7rem; border: 1.5px solid var(--rubric); border-radius: 4px }

.flag {
  position: absolute;
  top: -0.7rem;
  right: -1.2rem;
  padding: 0.15rem 0.6rem 0.15rem 1rem;
  background: var(--rubric);
  color: #fff;
  font: 600 0.75rem/1.4 var(--font-sans);
  clip-path: polygon(0.6rem 0, 100% 0, 100% 100%, 0.6rem 100%, 0 50%);
}

.kind-article .front .leaf { --paper: #edc873; --faint-ink: #4d3d17 }
.look-masthead { padding-block: 1.4rem 1.1rem; border-block: 5px double var(--ink); font-size: 1.75rem; line-height: 1.1 }
.look-issue { display: flex; flex-wrap: wrap; justify-content: space-between; gap: 0 0.6rem }
.kind-article .look-emblem { margin-bottom: auto; scale: 2.6 }
.kind-article .back .leaf { --paper: #fffdf8; text-align: start }
.kind-article .look-title { margin-top: 1.4rem; color: var(--ink); font-size: 1.45rem }
.kind-article .look-summary { flex: 1; grid-template-rows: auto 1fr }

/* Two columns of grey lines stand for the article's text. */
.kind-article .look-summary::after {
  content: "";
  background:
    linear-gradient(90deg, transparent 47%, var(--paper) 0 53%, transparent 0),
    linear-gradient(transparent 65%, #0000001c 0) 0 0 / 100% 11px round;
}

.kind-thesis .leaf { --paper: #fffdf8; --rubric: #23407a }
.kind-thesis .look-emblem { margin-top: 0 }
.kind-thesis .look-title { font-size: 1.4rem }
.kind-thesis .look-imprint { margin-top: auto }
.kind-thesis .back .look-heading { margin-top: 1.6rem }
.look-signature { text-align: start; font-size: 0.9rem }

.look-signature .line::before {
  content: "";
  display: block;
  height: 2.8rem;
  margin-bottom: 0.25rem;
  border-bottom: 1px solid var(--ink);
  background: url(./signature.svg) 10% 100% / auto 85% no-repeat;
}

.look-signature .line + .line::before { transform: scaleX(-1); background-position: 60% 100% }

.look-stamp {
  max-width: 9.5rem;
  margin: auto 0.2rem 0.3rem auto;
  padding: 0.4rem 0.6rem;
  border: 4px double;
  border-radius: 8px;
  color: #6a3d9a;
  font: 700 0.78rem/1.35 var(--font-sans);
  letter-spacing: 0.05em;
  text-transform: uppercase;
  rotate: -7deg;
}

/* The inside page lies under a PDF reader's toolbar, with grey lines for the rest of its text. */
.inside .leaf { --paper: #fffdf8; gap: 0.5rem; min-height: 0; padding: 0 0 0.6rem; background: var(--paper); overflow: hidden }
.look-reader { padding: 0.35rem; background: #3b3f44; font: 0.8rem/1.5 var(--font-sans) }
.look-reader .fact { padding: 0.1rem 0.7rem; border-radius: 3px }
.look-reader .fact:not([data-highlight="taken"]) { background-color: #e4e6e9 }
.look-quotation { padding-inline: 1.6rem; font-size: 1.02rem; text-align: start }

.look-quotation::before, .look-quotation::after {
  content: "";
  display: block;
  height: 11px;
  margin-block: 0.2rem;
  background: linear-gradient(transparent 32%, #0000001c 0 68%, transparent 0);
}

.fact { -webkit-box-decoration-break: clone; box-decoration-break: clone; transition: background-color 0.4s }
[data-highlight] { border-radius: 2px }
[data-highlight="found"] { background-color: #c6e8cf }
[data-highlight="overlooked"] { background-color: #ffe45e; outline: 1.5px solid #2a241b }
[data-highlight="avoided"] { text-decoration: underline dotted #b0281a 2px; text-underline-offset: 3px }
[data-highlight="taken"] { background-color: #ffd9d2; color: #9c1d10; text-decoration: line-through 1.5px }

.legend {
  display: flex;
  flex-wrap: wrap;
  gap: 0.4rem 1rem;
  margin: -0.2rem 0 -0.4rem;
  padding: 0.4rem 1rem;
  border-radius: 3px;
  background: var(--paper);
  font-size: 0.78rem;

  span { padding-inline: 0.25rem }
}

.slip {
  padding: 0.7rem 1rem 0.8rem;
  border-radius: 3px;
  background: #f1ead6;
  box-shadow: 0 6px 14px #0006;

  h3 { margin: 0 0 0.55rem; padding-bottom: 0.4rem; border-bottom: 1.5px solid #c9705f; color: inherit; font: 600 0.85rem/1.4 var(--font-sans) }
  h3 span { margin-left: 0.4rem; color: var(--faint-ink); font-weight: 400 }
  ul { display: flex; flex-wrap: wrap; gap: 0.5rem 1.3rem; margin: 0; padding: 0; list-style: none }
  li { margin: 0 }
  li div { display: flex; gap: 0.6rem }
  b { display: block; color: var(--rubric); font-size: 0.68rem; letter-spacing: 0.06em; text-transform: uppercase }
}

.word { font: 1.02rem/1.25 var(--font-book) }
.word small { display: block; color: var(--faint-ink); font: 0.7rem/1.2 var(--font-sans) }

@media (max-width: 600px) {
  .desk { padding: 0.8rem }
  .spread { grid-template-columns: 1fr }
  .leaf { min-height: 0; padding: 1.2rem }
  .kind-article .look-emblem { scale: 1 }
}
