@import "stet/look";

/* The red of a piano's felt, on ivory. */
@palette { color: #8c2439; gray: warm }

:root {
  --font-heading: "Iowan Old Style", "Palatino Linotype", Palatino, Charter, Georgia, serif;
  --ebony: #211b1a;
  --ivory: #fffdf6;
}

.brand { font-family: var(--font-heading) }

/* The teacher's way round one family's screens */
.family-bar { justify-content: space-between; padding: 0.5rem 0.5rem 0.5rem 1rem; border-radius: var(--radius); background: var(--muted) }
.family-bar strong { font: 600 1.1rem var(--font-heading) }
.family-bar nav { gap: 0.25rem }
.family-bar a { display: flex; align-items: center; gap: 0.4rem; padding: 0.35rem 0.7rem; border-radius: var(--radius); color: inherit; text-decoration: none }
.family-bar a:is(:hover, [aria-current]) { background: var(--card) }
.family-bar a[aria-current] { color: var(--primary-text); font-weight: 600 }
@media (max-width: 40rem) { .family-bar svg { display: none } }

/* Forms */
.pair { display: grid; grid-template-columns: repeat(auto-fit, minmax(8rem, 1fr)); gap: 1rem; align-items: start }
.short-form { max-width: 28rem }
.dialog-title { flex-wrap: nowrap }

/* Signing in */
.lobby { display: grid; gap: 1.5rem; max-width: 26.5rem; margin-inline: auto; padding: 10vh 1rem 2rem }
.signed-out { visibility: hidden }
.sign-in-again { width: 26rem; border: 0; background: none; box-shadow: none }
.sign-in-again[open] { display: grid; gap: 1rem }
.sign-in-again > .row { order: -1 }
.sign-in-again::backdrop { background: var(--background) }

/* Two octaves. The first layer has each octave's five black keys, and the second parts the white ones. */
.keyboard {
  height: 6rem;
  border: 1px solid var(--ebony);
  border-top: 0.4rem solid #8c2439;
  border-radius: 0 0 var(--radius) var(--radius);
  background:
    linear-gradient(90deg,
      transparent 9.5%, var(--ebony) 0 17.5%, transparent 0 25%, var(--ebony) 0 33%,
      transparent 0 52%, var(--ebony) 0 60%, transparent 0 67.2%, var(--ebony) 0 75.2%,
      transparent 0 82.4%, var(--ebony) 0 90.4%, transparent 0) 0 0 / 50% 62% repeat-x,
    linear-gradient(270deg, #b5aca4 1px, var(--ivory) 0) 0 0 / calc(100% / 14) 100%;
}
