main { max-width: 80rem; margin: 0 auto; padding: 2rem var(--gutter) 3rem }
hgroup { margin-bottom: 1.5rem }
h1 { display: flex; align-items: center; gap: 0.75rem; font-size: clamp(1.35rem, 4vw, 2rem) }
h1 img { width: 1.25em }
hgroup p { max-width: 46rem; margin-top: 0.5rem; font-size: 1.05rem }
form { display: grid; grid-template-columns: repeat(2, minmax(0, 1fr)); gap: 1rem; max-width: none; align-items: stretch }
.across { grid-column: 1 / -1 }
.start { display: flex; align-items: center; gap: 0.5rem; white-space: nowrap; font-weight: 400 }

.ways { display: grid; grid-template-columns: repeat(auto-fit, minmax(min(22rem, 100%), 1fr)); gap: 0.75rem 2rem; padding-top: 1rem; border-top: 1px solid var(--border) }
.ways div { display: flex; align-items: center; gap: 0.875rem }
.ways button { flex: none; min-width: 9rem; min-height: 2.75rem }
.alert { margin-bottom: 1.5rem }

/* This keeps the fields from jumping when a half-typed line takes the chart away. */
.preview { min-height: 31rem }
.preview .empty { flex: 1; align-content: center }

@media (max-width: 52rem) {
  form { grid-template-columns: minmax(0, 1fr) }
}
