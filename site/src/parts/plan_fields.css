.settings { display: flex; flex-wrap: wrap; gap: 0.75rem 2rem }
.left { flex: 3 1 24rem }
.right { flex: 4 1 33rem }
.settings .hint { align-self: end; margin: 0; overflow-wrap: anywhere }
.numbers, .commands { display: grid; gap: 0.75rem }
.numbers { grid-template-columns: repeat(auto-fit, minmax(7.5rem, 1fr)) }
.numbers input { min-width: 0; width: 100% }
.numbers .muted { white-space: nowrap; font-weight: 400 }
.commands { grid-template-columns: repeat(auto-fit, minmax(15rem, 1fr)); margin-top: 0.75rem }
.commands input { font-family: var(--mono) }

/* The slow racks' time sits under “Warming up”, and their hint beside them or else below. */
.slow { flex-wrap: wrap-reverse }
.slow .numbers { grid-template-columns: minmax(0, 1fr) max(7.5rem, (100% - 2.25rem) / 4) }
