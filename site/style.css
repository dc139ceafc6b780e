@import "stet/look";

/* Yew green on warm paper. A screen's own styles are in the .css file beside it. */
@palette { color: #3f5f52; gray: warm }

:root {
  --font-size: 15px;
  --font-heading: "Iowan Old Style", "Palatino Linotype", Palatino, Georgia, serif;
  --accepted: light-dark(#4f7d68, #7fb39b);
  --waiting: light-dark(#c9973b, #d9ad5c);
  --declined: light-dark(#b4524a, #e08a82);
  --paper: light-dark(#faf8f3, #201e1b);
}

h1, h2, h3 { font-family: var(--font-heading); font-weight: 500; letter-spacing: 0; overflow-wrap: anywhere }
h1 { font-size: 2rem }
h2 { font-size: 1.4rem }
.names-cell { white-space: normal }
.brand { font-family: var(--font-heading); font-size: 1.15rem; font-weight: 500 }
.account-link { display: flex; align-items: center; gap: .5rem; color: inherit; text-decoration: none }
.phone { white-space: nowrap }

.porch { max-width: 26rem; margin: 10vh auto; padding: 1rem }
.porch-name { display: grid; justify-items: center; gap: .5rem; font: 1.6rem var(--font-heading); color: var(--primary-text) }
.porch-name svg { width: 2.75rem; height: 2.75rem; stroke-width: 1.25 }
.porch h1 { font-size: 1.4rem }

.sign-in { width: 100%; max-width: 24rem; margin-inline: auto }
.signed-out { visibility: hidden }
.sign-in-again { width: 26rem; border: 0; background: none; box-shadow: none }
.sign-in-again[open] { display: grid; gap: 1rem }
.sign-in-again > .row { order: -1 }
.sign-in-again::backdrop { background: var(--background) }

@media print { .shell > header, .screen-only { display: none } }
