.welcome {
  display: grid;
  gap: 2.5rem 4rem;
  align-items: center;
  align-content: center;
  max-width: 68rem;
  min-height: 100dvh;
  margin-inline: auto;
  padding: 2rem 1.25rem;
}
@media (width >= 56rem) { .welcome { grid-template-columns: minmax(0, 1fr) 24rem } }

.nib { width: 2.5rem; height: 2.5rem }
h1 { font-size: clamp(2.25rem, 5vw, 3.25rem); line-height: 1.05 }
.lead { color: var(--muted-foreground); font-size: 1.125rem }

figure { display: grid; gap: 3px; margin: 0.5rem 0 0 }
figcaption { margin-bottom: 0.25rem; color: var(--foreground); font-weight: 600 }
.lane { display: grid; grid-template-columns: 4.75rem repeat(15, 1fr); gap: 2px; align-items: center }
.lane small { color: var(--muted-foreground) }
.lane span { height: 1.5rem; border-radius: 3px; color: var(--background); font-weight: 600; line-height: 1.5rem; text-align: center }
.inking span { background: var(--ink) }
.backgrounds span { background: var(--tone) }
.backgrounds .idle { background: var(--idle-hatching) }
