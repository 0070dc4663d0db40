@import "stet/look";

/* The rust of a dusty planet. The build works out the page's other colors from it. */
@palette { color: #b5451b; gray: warm }

:root {
  --font-heading: "Iowan Old Style", Charter, "Bitstream Charter", Georgia, serif;
  --font-code: ui-monospace, "SF Mono", Menlo, Consolas, "DejaVu Sans Mono", monospace;
}

.me { display: flex; align-items: center; gap: .5rem; color: inherit; text-decoration: none }
.small-screen { width: 100%; max-width: 26rem; margin-inline: auto }
.field-pair { display: grid; grid-template-columns: 1fr 1fr; gap: 1rem }

/* Signing in */
.sign-in { width: 100%; max-width: 24rem; margin-inline: auto }
.signed-out { visibility: hidden }
.sign-in-again { width: 26rem; border: 0; background: none; box-shadow: none }
.sign-in-again[open] { display: grid; gap: 1rem }
.sign-in-again > .row { order: -1 }
.sign-in-again::backdrop { background: var(--background) }
fieldset[name=code] { display: contents }
