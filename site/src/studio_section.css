.chapter-card {
  display: grid;
  grid-template-columns: 1fr 11rem 14rem;
  gap: 1rem 2rem;
  color: inherit;
  text-decoration: none;
}
.chapter-card:hover { border-color: var(--foreground) }
.chapter-card > div { display: grid; gap: 0.375rem; align-content: start; justify-items: start; min-width: 0 }
.chapter-card small { color: var(--muted-foreground) }
.chapter-card h3 { margin: 0; font: 700 1.25rem/1.2 var(--font-heading); overflow-wrap: anywhere }

.page-pips { display: flex; flex-wrap: wrap; gap: 3px }
.page-pips i { width: 0.75rem; height: 1.05rem; border: 1px solid var(--input); border-radius: 1px }
.page-pips .inked { border-color: var(--ink); background: linear-gradient(to top, var(--ink) 50%, transparent 50%) }
.page-pips .finished { background: linear-gradient(to top, var(--ink) 50%, var(--tone) 50%) }

@media (width < 48rem) {
  .chapter-card { grid-template-columns: 1fr 1fr; column-gap: 1rem }
  .chapter-card > :first-child { grid-column: 1 / -1 }
}
