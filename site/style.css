@import "stet/look";

@palette { color: #0b7f8c; gray: cool }

:root {
  --radius: 8px;

  /* A verdict has the same color wherever it's drawn. */
  --gain: light-dark(#0a7d58, #3fdcb0);
  --loss: light-dark(#c2352b, #ff8577);
  --noise: light-dark(#64727d, #93a4b1);
  --provisional: light-dark(#9a6200, #f2b84b);
  --reference: light-dark(#2c62c9, #82aeff);
}

[data-verdict] { --tone: var(--noise) }
[data-verdict="gain"] { --tone: var(--gain) }
[data-verdict="loss"] { --tone: var(--loss) }
[data-verdict="provisional"] { --tone: var(--provisional) }

main.flow { max-width: 76rem; padding-block-start: 1.25rem }

/* Grids do the spacing inside cards. */
.card p, .hero p, .hero h1, .season-bar p { margin: 0 }

hgroup p { max-width: 52rem }

.figure {
  font-variant-numeric: tabular-nums;
  font-weight: 600;
  white-space: nowrap;
  color: var(--tone, inherit);
}

td.chart .track { width: min(38vw, 32rem) }

.legend { display: flex; flex-wrap: wrap; gap: 0.25rem 1rem; margin: 0; padding: 0; list-style: none; font-size: 0.82rem; color: var(--muted-foreground) }
.legend > li { margin: 0 }
.legend > li::before {
  content: "";
  display: inline-block;
  box-sizing: border-box;
  width: 0.7rem;
  height: 0.7rem;
  margin-inline-end: 0.35rem;
  border: 2px solid var(--tone, var(--foreground));
  border-radius: 50%;
  background: var(--tone, var(--foreground));
  vertical-align: -0.05rem;
}

/* A button that's kept away from the others in a form's footer. */
footer > .apart { margin-inline-end: auto }

/* Two fields side by side. */
.pair { display: grid; grid-template-columns: repeat(2, minmax(0, 1fr)); gap: 0.75rem; align-items: start }
.pair :is(input, select) { width: 100%; min-width: 0 }

dialog.roomy { width: 38rem }

/* On a tablet, the bar has room for the screens' names but not for their icons too. */
.brand { white-space: nowrap }
@media (48rem < width < 66rem) {
  .shell > header > nav svg { display: none }
}

/* Where it's tighter still, the logo stands for the page's name. */
@media (width < 24rem), (48rem < width < 56rem) {
  .brand > span { position: absolute; clip-path: inset(50%) }
}
