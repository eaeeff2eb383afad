@import "stet/look";

/* The red of a piano's felt, on ivory. */
@palette { color: #8c2439; gray: warm }

:root {
  --font-heading: "Iowan Old Style", "Palatino Linotype", Palatino, Charter, Georgia, serif;
  --ebony: #211b1a;
  --ivory: #fffdf6;
}

.brand { font-family: var(--font-heading) }

.stats { margin-bottom: 1rem }
.stats small { display: inline; font: 0.9rem var(--font-sans); letter-spacing: 0 }

/* The look cuts a row's second line short, and ours have deadlines and reasons in them. */
.list small { white-space: normal }

/* Each kind of time has one color, in the calendar, its legend and the badges. */
.is-weekly { --tint: light-dark(#ece4d6, #3a332e); --ink: light-dark(#3a302a, #f1e9dc) }
.is-makeup { --tint: light-dark(#8c2439, #a63850); --ink: #fff }
.is-open, .is-released { --tint: light-dark(#e0f2e7, #16332a); --ink: light-dark(#17603f, #93dcb8) }
.is-late { --tint: light-dark(#fcefcf, #3d3012); --ink: light-dark(#75500a, #f0cd80) }
.is-held { --tint: light-dark(#e4ecfa, #1c2a44); --ink: light-dark(#254a8a, #a9c4f5) }
.is-canceled { --tint: var(--muted); --ink: var(--muted-foreground) }
.is-closed { --tint: var(--muted); --ink: var(--foreground) }
.badge[class*="is-"] { background: var(--tint); color: var(--ink) }

/* A family's lessons and balance */
.with-aside { display: grid; gap: 1.5rem 3rem; align-items: start }
@media (min-width: 56rem) {
  .with-aside { grid-template-columns: 1fr 18rem }
  .with-aside > aside { order: 1; position: sticky; top: 5rem }
}
.balance { overflow: hidden; border: 1px solid light-dark(var(--ebony), #4a403d); border-radius: var(--radius); background: var(--ebony); color: var(--ivory) }
.balance > :first-child { display: grid; justify-items: start; gap: 0.5rem; padding: 1.25rem }
.balance h2 { font: 500 0.8rem var(--font-sans); letter-spacing: 0.08em; text-transform: uppercase }
.balance :is(h2, small) { color: #d8ccbf }
.balance strong { font: 3.5rem / 1.1 var(--font-heading) }
.balance .button { border: 0; background: var(--ivory); color: var(--ebony) }
.balance .keyboard { height: 3.25rem; border-width: 0.3rem 0 0 }
.lessons > li { align-items: center; gap: 0.75rem }
.lessons .choices { display: flex; flex: none; gap: 0.5rem }
.lessons .choices:empty { display: none }
@media (max-width: 40rem) { .lessons .choices { flex-direction: column } }
.date-tile { display: grid; flex: none; width: 3.1rem; padding-block: 0.3rem; border-radius: var(--radius); background: var(--muted); line-height: 1.2; text-align: center }
.date-tile span { color: var(--primary-text); font-size: 0.7rem; font-weight: 600; text-transform: uppercase }
.date-tile b { font: 600 1.3rem var(--font-heading) }
.times { margin-inline: 0.25rem; white-space: nowrap }
.given-up .times { color: var(--muted-foreground); text-decoration: line-through }

/* Openings */
.openings { display: grid; grid-template-columns: repeat(auto-fill, minmax(15rem, 1fr)); gap: 1rem; padding: 0; list-style: none }
.openings > li { display: grid; gap: 0.25rem }
.openings .row { margin-top: 0.5rem }
.placement { margin: 0 }
.placement > div { border: 1px dashed var(--ink); border-radius: var(--radius); background: var(--tint) }
.placement .is-makeup { display: grid; place-items: center; height: 3rem; overflow: hidden; border-radius: inherit; background: var(--tint); color: var(--ink); font-size: 0.8rem; line-height: 1.2; text-align: center }
.placement figcaption { display: flex; justify-content: space-between; margin-top: 0.25rem; color: var(--muted-foreground); font-size: 0.8rem }

/* The waiting list */
.offer { --gap: 0.5rem; margin-bottom: 1rem; border-color: var(--ink); background: var(--tint) }
.offer h2 { color: var(--ink) }
.weekdays { display: grid; grid-template-columns: repeat(auto-fill, minmax(7rem, 1fr)); gap: 0.5rem }
.weekdays .field-error { grid-column: 1 / -1 }
td.wraps { white-space: normal; text-wrap: balance }

/* Mail that's held up */
.untold { max-width: none }

/* The teacher's way round one family's screens */
.family-bar { margin-bottom: 0.75rem; justify-content: space-between; padding: 0.5rem 0.5rem 0.5rem 1rem; border-radius: var(--radius); background: var(--muted) }
.family-bar strong { font: 600 1.1rem var(--font-heading) }
.family-bar nav { gap: 0.25rem }
.family-bar a { display: flex; align-items: center; gap: 0.4rem; padding: 0.35rem 0.7rem; border-radius: var(--radius); color: inherit; text-decoration: none }
.family-bar a:is(:hover, [aria-current]) { background: var(--card) }
.family-bar a[aria-current] { color: var(--primary-text); font-weight: 600 }
@media (max-width: 40rem) { .family-bar svg { display: none } }
.pupil { display: grid; gap: 0; padding-block: 0.75rem 0.25rem }
.pupil > .list { margin: 0 }

/* Getting started */
.welcome { width: 100%; max-width: 34rem; margin-inline: auto }
.sample-banner { max-width: none; margin-bottom: 0.75rem; padding: 0.4rem 0.4rem 0.4rem 1rem; border: 1px dashed var(--muted-foreground); border-radius: var(--radius); font-size: 0.9rem }

/* Forms */
.pair { display: grid; grid-template-columns: repeat(auto-fit, minmax(8rem, 1fr)); gap: 1rem; align-items: start }
.consent { display: grid; gap: 0.5rem }
.short-form { max-width: 28rem }
dialog:has(> * > .dialog-title) { width: 33rem }
.dialog-title { flex-wrap: nowrap }

/* Signing in */
.lobby { display: grid; gap: 1.5rem; max-width: 26.5rem; margin-inline: auto; padding: 10vh 1rem 2rem }
.signed-out { visibility: hidden }
.sign-in-again { width: 26rem; border: 0; background: none; box-shadow: none }
.sign-in-again[open] { display: grid; gap: 1rem }
.sign-in-again > .row { order: -1 }
.sign-in-again::backdrop { background: var(--background) }

/* Two octaves. The first layer has each octave's five black keys, and the second parts the white ones. */
.keyboard {
  height: 6rem;
  border: 1px solid var(--ebony);
  border-top: 0.4rem solid #8c2439;
  border-radius: 0 0 var(--radius) var(--radius);
  background:
    linear-gradient(90deg,
      transparent 9.5%, var(--ebony) 0 17.5%, transparent 0 25%, var(--ebony) 0 33%,
      transparent 0 52%, var(--ebony) 0 60%, transparent 0 67.2%, var(--ebony) 0 75.2%,
      transparent 0 82.4%, var(--ebony) 0 90.4%, transparent 0) 0 0 / 50% 62% repeat-x,
    linear-gradient(270deg, #b5aca4 1px, var(--ivory) 0) 0 0 / calc(100% / 14) 100%;
}
