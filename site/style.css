@import "stet/look";

/* Black ink on manuscript paper, with the blue pencil that artists use for notes to assistants. */
@palette { color: #1f6fb2; gray: warm; buttons: ink }

:root {
  --radius: 6px;
  --font-heading: "Hiragino Mincho ProN", "Yu Mincho", Georgia, "Liberation Serif", serif;

  /* The artist's work is always this color, the assistants' the next, and their waiting the last. */
  --ink: light-dark(#22201e, #ece8e1);
  --tone: light-dark(#2b78bd, #6db3ee);
  --idle: light-dark(#b96a00, #f0b04a);
  --idle-hatching: repeating-linear-gradient(
    135deg,
    var(--idle) 0 2px,
    color-mix(in srgb, var(--idle) 18%, var(--background)) 2px 6px
  );
}

hgroup, .invitation p, .team div { min-width: 0; overflow-wrap: anywhere }
.me { display: flex; align-items: center; gap: 0.5rem; color: inherit; text-decoration: none }
.back { display: inline-flex; align-items: center; gap: 0.25rem; font-size: 0.875rem; text-decoration: none }
.with-aside { display: grid; gap: 2rem 2.5rem; align-items: start }
.roomy { gap: 2rem }
@media (width >= 60rem) { .with-aside { grid-template-columns: minmax(0, 1fr) 19rem } }
@media (width < 48rem) { .stats dt + dd { font-size: 1.2rem } }
.verdict { white-space: normal }

/* The look would end these lines in "…", and many of them end in a time. */
.list:not(.team) > li > div > * { white-space: normal }
.short-form { max-width: 28rem }
.field-pair { display: grid; grid-template-columns: repeat(auto-fit, minmax(9rem, 1fr)); gap: 1rem; align-items: start }
.inline-form { display: flex; flex-flow: row wrap; align-items: end; gap: 0.5rem }
.inline-form > div { flex: 1 }
.inline-form > button { align-self: end }
.side-hours > legend { font-weight: 700 }
.weekdays { display: flex; flex-wrap: wrap; gap: 0.5rem 1rem }
.by-side { display: grid; grid-template-columns: auto minmax(0, 1fr); gap: 0.25rem 1rem; align-items: baseline; margin: 0 }
.by-side dt { font-weight: 600 }
.by-side dd { grid-column: 2; margin: 0 }
footer .apart { margin-inline-end: auto }
p.alert { max-width: none }
.invitation { border-color: var(--primary-text) }
.estimates { max-height: 85vh }
.estimates td:has(.editable) { background: color-mix(in srgb, var(--tone) 9%, var(--background)); cursor: cell }
.team > li { gap: 0.75rem }
section > form.card { max-width: none }
.team .invited { opacity: 0.5 }

.sign-in { width: 100%; max-width: 24rem; margin-inline: auto }
.signed-out { visibility: hidden }
.sign-in-again { width: 26rem; border: 0; background: none; box-shadow: none }
.sign-in-again[open] { display: grid; gap: 1rem }
.sign-in-again > .row { order: -1 }
.sign-in-again::backdrop { background: var(--background) }
fieldset[name=code] { display: contents }
