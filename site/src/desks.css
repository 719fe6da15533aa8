.desk {
  display: grid;
  grid-template-columns: 5.5rem minmax(0, 1fr);
  gap: 1.25rem;
  align-items: start;
  border-top: 4px solid var(--side);
}
.inking { --side: var(--ink) }
.backgrounds { --side: var(--tone) }

.desk-text { display: grid; gap: 0.375rem }
.desk-text > * { margin: 0 }
.desk-text > small { color: var(--side); font-weight: 600; letter-spacing: 0.06em; text-transform: uppercase }
.desk-text > .row { margin-top: 0.5rem }
h2 { font: 700 1.75rem/1.15 var(--font-heading) }
.note { overflow-wrap: anywhere }

.all-done { display: grid; place-items: center; aspect-ratio: 1; border-radius: 50%; background: var(--muted); font-size: 2rem }

@media (width < 48rem) {
  .desk { grid-template-columns: 4rem minmax(0, 1fr); gap: 1rem }
  .mine { order: -1 }
  h2 { font-size: 1.5rem }
}
