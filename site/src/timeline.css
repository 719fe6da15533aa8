/* The padding is for a deadline's line at the very end of a row. */
.timeline { display: grid; gap: 1.125rem; padding-right: 2px; --date-width: 7.5rem; font-size: 0.8125rem }
.ruler { position: relative; height: 0.875rem; margin-left: var(--date-width); color: var(--muted-foreground) }
.ruler span { position: absolute; font-size: 0.75rem }

.day { display: grid; grid-template-columns: var(--date-width) minmax(0, 1fr); align-items: center }
.date { font-weight: 600 }
.lanes {
  isolation: isolate;
  container-type: inline-size;
  position: relative;
  display: grid;
  gap: 2px;
  padding-block: 2px;
  background-color: var(--muted);
  background-image: linear-gradient(to right, var(--border) 1px, transparent 1px);
}
.lane { position: relative; height: 1.5rem }

.bar {
  container-type: inline-size;
  position: absolute;
  inset-block: 0;
  overflow: hidden;
  border-inline: 1px solid var(--muted);
  border-radius: 4px;
  color: var(--background);
  font-weight: 600;
  font-variant-numeric: tabular-nums;
  line-height: 1.5rem;
  text-align: center;
  print-color-adjust: exact;
}

/* Part of a page's number would name another page. So it's drawn over the lines for now and the
   deadline, and left out of a bar that's too narrow for it. */
.bar span { position: relative; z-index: 1 }
@container (width < 1ch) { .digits-1 { display: none } }
@container (width < 2ch) { .digits-2 { display: none } }
@container (width < 3ch) { .digits-3 { display: none } }

.bar-inking { --side: var(--ink); background: var(--side) }
.bar-backgrounds { --side: var(--tone); background: var(--side) }
.kind-done { background: color-mix(in srgb, var(--side) 28%, var(--background)); color: var(--foreground) }
.kind-idle { background: var(--idle-hatching) }

/* Gray dots, like a screentone. Idle time has orange stripes, and finished work is plain. */
.time-off {
  --dot: color-mix(in srgb, var(--muted-foreground) 55%, transparent);
  background: radial-gradient(var(--dot) 0.75px, transparent 1px) 0 0 / 4px 4px var(--border);
  print-color-adjust: exact;
}
.lane .time-off { position: absolute; inset-block: 0 }

.now, .late { position: absolute; inset-block: 0; pointer-events: none }
.now { border-left: 2px solid var(--success); color: var(--success) }
.late { right: 0; background: color-mix(in srgb, var(--destructive) 16%, transparent); color: var(--destructive) }
.deadline { border-left: 2px solid var(--destructive) }
.lanes b { position: absolute; left: -2px; font-size: 0.6875rem; line-height: 1rem; white-space: nowrap }
.now b.flipped { translate: calc(2px - 100%) 0 }
.now b { bottom: 100% }

/* This label may have a whole date, so it slides along its row where there's no room beside the line. */
.deadline b { top: 100%; right: 0; left: auto; min-width: calc(100% + 2px) }
.deadline b.flipped { right: auto; left: calc(100% - 100cqw); min-width: calc(100cqw - 100%); text-align: right }

.legend { display: flex; flex-wrap: wrap; gap: 0.25rem 1rem; margin: 0; padding: 0; font-size: 0.8125rem; list-style: none }
.legend li { display: flex; align-items: center; gap: 0.375rem; margin: 0 }
.legend i { flex: none; width: 1.125rem; height: 0.75rem; border-radius: 2px }

@media (width < 48rem) {
  .timeline { --date-width: 2.75rem; font-size: 0.6875rem }
  .date { padding-right: 0.25rem; line-height: 1.2 }
}
