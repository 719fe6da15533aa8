.page-groups { display: grid; gap: 0.75rem }
h3 { display: flex; align-items: center; gap: 0.5rem; margin: 0; color: var(--muted-foreground); font: 600 0.875rem var(--font-sans) }

.page-tiles {
  display: grid;
  grid-template-columns: repeat(auto-fill, minmax(4.4rem, 1fr));
  gap: 1rem 0.625rem;
  margin: 0 0 0.5rem;
  padding: 0;
  list-style: none;
}
.page-tiles li { margin: 0 }
.page-tiles button { display: grid; grid-template-columns: 100%; gap: 0.125rem; width: 100%; padding: 0; transition: translate 0.12s }
.page-tiles button:hover { translate: 0 -3px }
.page-tiles small { font-size: 0.75rem; text-align: center; white-space: nowrap }
.page-tiles .marked { line-height: 1.2; white-space: normal }
.hours { display: flex; align-items: center; justify-content: center; gap: 0.25rem }
.inking { color: var(--ink) }
.backgrounds { color: var(--tone) }
