.numbers, .commands { display: grid; gap: 0.75rem }
.numbers { grid-template-columns: repeat(auto-fit, minmax(7.5rem, 1fr)) }
.numbers input { min-width: 0; width: 100% }
.numbers .muted { white-space: nowrap; font-weight: 400 }
.commands { grid-template-columns: repeat(auto-fit, minmax(15rem, 1fr)); margin-top: 0.75rem }
.commands input { font-family: var(--mono) }
