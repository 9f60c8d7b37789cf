.top, main { max-width: 94rem; margin: 0 auto; padding: 0.75rem var(--gutter) }
.top { display: flex; flex-wrap: wrap; align-items: center; gap: 0.5rem 0.75rem }
h1 { display: flex; align-items: center; gap: 0.6rem; margin: 0; font-size: 1.05rem }
h1 img { width: 1.75rem }
.clock { margin-inline-end: auto; font-size: 1.35rem; font-weight: 700 }

main { display: grid; grid-template-columns: minmax(22rem, 26rem) minmax(0, 1fr); align-items: start; gap: 1rem; padding-block: 0 3rem }
.column > :global(.alert) { margin: 0; border-radius: 0.875rem }
.column { display: grid; grid-template-columns: minmax(0, 1fr); gap: 1rem }

@media (max-width: 58rem) {
  main { grid-template-columns: minmax(0, 1fr) }
  .rehearsal { order: 1; width: 100% }
}
