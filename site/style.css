@import "stet/look";

/* Pine green on warm paper. Red and amber are kept for gear that's short. */
@palette { color: #2c6650; gray: warm }

:root {
  --radius: 0.65rem;
  --font-size: 0.95rem;
  --font-heading: "Iowan Old Style", Charter, Georgia, serif;
  --covered-fill: light-dark(#e4f1e7, #1b3327);
  --covered-text: light-dark(#235c3d, #9ad7b1);
  --short-fill: light-dark(#fdebc0, #463410);
  --short-text: light-dark(#714700, #f7d084);
  --gone-fill: light-dark(#fbd9cf, #52231a);
  --gone-text: light-dark(#8f2410, #ffbbaa);
  --stay-fill: light-dark(#5f8f8c, #4f7f7c);
}

h1, h2, h3 { overflow-wrap: anywhere }
h2 { font-family: var(--font-heading); font-size: 1.4rem }
main > section { border-top: 1px solid var(--border) }
.account-name { max-width: 10rem; overflow: hidden; text-overflow: ellipsis }

/* A camp at dusk, behind a trip's name. It's dark in both themes. */
.night-sky {
  color: #fdf8ec;
  background:
    url(./camp.svg) right bottom / auto var(--scene-height, 9rem) no-repeat,
    linear-gradient(#142838, #1f4548);
}

.facts { margin: 0; display: flex; flex-wrap: wrap; gap: 0.25rem 1.25rem; opacity: 0.9 }
.facts > span { display: inline-flex; align-items: center; gap: 0.4rem; overflow-wrap: anywhere }
.field-pair { display: grid; gap: 1rem; grid-template-columns: repeat(auto-fit, minmax(9rem, 1fr)) }

/* A list of pledged items. */
.pledges { display: grid; gap: 0.75rem; margin: 0; padding: 0; list-style: none }
.pledge { display: flex; flex-wrap: wrap; align-items: center; gap: 0.4rem 0.75rem; margin: 0 }
.pledge + .pledge { padding-top: 0.75rem; border-top: 1px solid var(--border) }
/* Buttons that would leave the words less than this go below them. */
.pledge .words { display: grid; flex: 1 1 max(12rem, 60%); overflow-wrap: anywhere }
.pledge .words .row { margin: 0; --gap: 0.1rem 0.5rem }
.pledge-buttons { margin-inline-start: auto }
.pledge-buttons button { max-width: 100%; height: auto; white-space: normal; overflow-wrap: anywhere }
.pledge-buttons:not(:has(button)) { display: none }

@media print {
  .screen-only, .pledge-buttons { display: none }
}

.sign-in { width: 100%; max-width: 24rem; margin-inline: auto }
.signed-out { visibility: hidden }
.sign-in-again { width: 26rem; border: 0; background: none; box-shadow: none }
.sign-in-again[open] { display: grid; gap: 1rem }
.sign-in-again > .row { order: -1 }
.sign-in-again::backdrop { background: var(--background) }
fieldset[name=code] { display: contents }
