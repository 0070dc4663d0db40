@import "stet/look";

/* The rust of a dusty planet. The build works out the page's other colors from it. */
@palette { color: #b5451b; gray: warm }

:root {
  --font-size: .9375rem;
  --font-heading: "Iowan Old Style", Charter, "Bitstream Charter", Georgia, serif;
  --font-code: ui-monospace, "SF Mono", Menlo, Consolas, "DejaVu Sans Mono", monospace;
}

.me { display: flex; align-items: center; gap: .5rem; color: inherit; text-decoration: none }
.people > li { align-items: center; column-gap: .75rem }
.small-screen { width: 100%; max-width: 26rem; margin-inline: auto }
.field-pair { display: grid; grid-template-columns: 1fr 1fr; gap: 1rem }

/* Signing in */
.sign-in { width: 100%; max-width: 24rem; margin-inline: auto }
.signed-out { visibility: hidden }
.sign-in-again { width: 26rem; border: 0; background: none; box-shadow: none }
.sign-in-again[open] { display: grid; gap: 1rem }
.sign-in-again > .row { order: -1 }
.sign-in-again::backdrop { background: var(--background) }

/* Green always means that visitors can read it, and amber that it's held back. */
:root {
  --open: light-dark(#2f7d4f, #6cc48f);
  --held: light-dark(#c98a12, #e2b04a);
  --held-wash: color-mix(in oklab, var(--held) 7%, var(--card));
}

.chips { display: flex; flex-wrap: wrap; align-items: center; gap: .375rem }
.quake-code { font-family: var(--font-code); font-size: .92em }
a.badge { text-decoration: none }
.quake-chip { align-items: baseline }
.quake-chip small { font: inherit; font-weight: 400 }
.badge.warning { box-shadow: inset 0 0 0 1px color-mix(in oklab, var(--held) 40%, transparent) }

/* The front page */
.welcome { display: grid; gap: .5rem; padding-top: 1rem }
.welcome h1 { max-width: 20em; margin: 0; font-size: clamp(1.75rem, 4vw, 2.75rem); line-height: 1.15 }
.welcome p { max-width: 42rem; margin: 0; font-size: 1.0625rem; color: var(--muted-foreground) }
.trace { width: 100%; height: 4.5rem; fill: none; stroke: var(--primary-text); stroke-width: 1.25 }
.trace polyline { vector-effect: non-scaling-stroke; stroke-linejoin: round }
.with-aside { display: grid; grid-template-columns: minmax(0, 1fr) 17rem; gap: 2.5rem; align-items: start }
.stats + .with-aside { margin-top: 1.25rem }
.with-aside > aside { display: grid; gap: 1rem }
.with-aside > aside h2 { margin: 0; font-size: 1.125rem }
.release-day { display: grid; gap: .375rem }
.history { display: grid; gap: .75rem; margin: 0; padding: 0; list-style: none }
.history small { display: block }
.search { flex: 1 1 14rem; width: auto }
.topics { margin: 0; padding: 0; list-style: none }
.topic { display: flex; gap: .5rem 1.5rem; padding-block: 1rem; border-top: 1px solid var(--border) }
.topic-main { flex: 1; display: grid; gap: .3125rem; min-width: 0 }
.topic h3 { margin: 0; font-size: 1.125rem; overflow-wrap: anywhere }
.topic h3 a { color: inherit; text-decoration: none }
.topic h3 a:hover { color: var(--primary-text); text-decoration: underline }
.excerpt { margin: 0; overflow: hidden; white-space: nowrap; text-overflow: ellipsis; color: var(--muted-foreground) }
.topic-state { display: flex; flex-direction: column; align-items: end; gap: .375rem; white-space: nowrap }

/* A thread */
.reading { width: 100%; max-width: 52rem; margin-inline: auto }
.reading h1 { overflow-wrap: anywhere }
.back { display: inline-flex; align-items: center; gap: .25rem; justify-self: start; text-decoration: none }
.previews { display: flex; flex-wrap: wrap; align-items: center; gap: .375rem }
.previews [aria-pressed=true] { background: var(--foreground); color: var(--background) }
.thread { display: grid; gap: .75rem; margin: 0; padding: 0; list-style: none; --step: 1.75rem }
.thread > li { display: grid; gap: .75rem; min-width: 0; margin-inline-start: calc(var(--indent) * var(--step)) }
.post {
  display: grid; gap: .625rem; min-width: 0; padding: .875rem 1.125rem; scroll-margin-top: 6rem;
  border: 1px solid var(--border); border-inline-start: 4px solid var(--open);
  border-radius: var(--radius); background: var(--card);
}
.post.held { border-inline-start-color: var(--held); background: var(--held-wash) }
.post:target { outline: 2px solid var(--primary) }
.post > header { display: flex; flex-wrap: nowrap; align-items: center; gap: .625rem; margin: 0 }
.post > header > .badge { flex: none }
.post > footer { display: flex; align-items: center; gap: .5rem; margin: 0 }
.byline { flex: 1; display: flex; flex-wrap: wrap; align-items: baseline; column-gap: .5rem; min-width: 0; overflow-wrap: anywhere }
.post > header a { color: inherit }
.post-text { max-width: none; margin: 0; font-size: 1rem; line-height: 1.6; white-space: pre-wrap; overflow-wrap: anywhere }
.post-actions { flex: none; display: flex; margin-inline: auto -.5rem }
.references { display: grid; gap: .25rem; padding-inline-start: .75rem; border-inline-start: 2px solid var(--border) }
.references h2 { margin: 0; font: 600 .8125rem var(--font-sans); letter-spacing: normal }
.references ul { display: grid; gap: .25rem; margin: 0; padding: 0; list-style: none }
.references li { max-width: none; margin: 0; white-space: pre-wrap; overflow-wrap: anywhere }

/* Figures. A frame has its height before its picture comes, so that a link to a post below it lands there.
   Plots are drawn for paper, so a transparent one gets white behind it, even in the dark. */
.figure { display: grid; gap: .375rem; align-content: start; min-width: 0; margin: 0 }
.figure-frame {
  display: flex; align-items: center; justify-content: center; min-width: 0; height: min(22rem, 55vw);
  overflow: hidden; border: 1px solid var(--border); border-radius: var(--radius); background: #fff; color: #000;
}
.figure-frame img { min-width: 0; max-width: 100%; max-height: 100%; background: #fff }
.figure figcaption { display: grid; gap: .125rem; margin: 0; color: inherit }
.caption { max-width: none; margin: 0 }
.caption, .file-name { white-space: pre-wrap; overflow-wrap: anywhere }
.gallery { display: grid; grid-template-columns: repeat(auto-fill, minmax(min(15rem, 100%), 1fr)); gap: 1.5rem 1rem }
.gallery .figure-frame { height: 10rem }

/* The catalog */
.ticks { min-height: 2rem }
td.tick { padding-inline-start: 0; text-align: start }
tbody tr:has(.tick :checked) { --row-background: color-mix(in oklab, var(--primary) 12%, var(--background)) }

/* What's held back */
.bar { display: flex; align-items: center; gap: .625rem; min-width: 11rem }
.bar-figure { min-width: 2ch; font-weight: 600; text-align: end; font-variant-numeric: tabular-nums }
.bar-track { flex: 1; display: flex; height: .75rem; overflow: hidden; border-radius: 3px; background: var(--muted) }
.bar-solid { background: var(--held) }
.bar-hatched { background: repeating-linear-gradient(135deg, var(--held) 0 2px, transparent 2px 5px) }
.bar-open { background: var(--open) }
.bar-new { background: color-mix(in oklab, var(--open) 45%, transparent) }
.swatch { display: inline-block; width: .75rem; height: .75rem; margin-inline: .25rem .375rem; border-radius: 2px; vertical-align: -1px }
.timeline { display: grid; grid-template-columns: auto minmax(5rem, 1fr) auto; gap: .625rem 1rem; margin: 0; padding: 0 }
.timeline > li { display: grid; grid-column: 1 / -1; grid-template-columns: subgrid; align-items: center }
dialog form > p { margin: 0 }
.effect { display: grid; gap: .5rem; min-height: 3rem }

/* Writing */
.composer { max-width: none }
.composer textarea { min-height: 7rem }
.figure-row { display: grid; grid-template-columns: 7rem minmax(0, 1fr) auto; gap: .75rem; align-items: start }
.figure-row .figure-frame { height: 5rem }
.figure-row textarea { min-height: 3rem }
.composer .form-error { overflow-wrap: anywhere }
/* A refusal goes above the buttons. Below them it could be off the screen, and a second press goes ahead. */
.composer > footer { order: 1 }
.sending-status:not(:has(p)) { position: absolute }
.sending-status p { max-width: none; margin: 0 }
.sending-footer { justify-content: end; margin-top: 1.25rem; padding-top: 1rem; border-top: 1px solid var(--border) }
.unsaved:not(:has(button, a)) { display: none }
.tag-picker { display: grid; gap: .375rem }
.forecast {
  display: flex; gap: .75rem; min-height: 4.25rem; padding: .75rem 1rem; border-radius: var(--radius);
  background: color-mix(in oklab, var(--tone, var(--border)) 14%, var(--card));
}
.forecast.is-open { --tone: var(--open) }
.forecast.is-held { --tone: var(--held) }
.forecast > svg { flex: none; width: 1.25rem; height: 1.25rem; margin-top: .125rem; color: var(--tone) }
.forecast > div { display: grid; gap: .25rem; align-content: start }
.forecast p { margin: 0 }

@media (max-width: 56rem) {
  .with-aside { grid-template-columns: minmax(0, 1fr) }
}

@media (max-width: 40rem) {
  .topic { flex-direction: column }
  .topic-state { flex-direction: row; align-items: center }
  .thread { --step: .5rem }
  .post { padding: .75rem }
  .post > header { display: grid; grid-template-columns: auto 1fr }
  .post > header > .badge { grid-area: 2 / 1 / auto / -1; justify-self: start }
  .figure-row { grid-template-columns: 4rem minmax(0, 1fr) auto; gap: .5rem }
  .byline { flex-direction: column }
  tr:has(> td.tick) { position: relative }
  td.tick { position: absolute; inset-block-start: .75rem; inset-inline-end: .5rem }
  .timeline { grid-template-columns: auto 1fr }
  .timeline > li > :last-child { grid-column: 2 }
}
