.gauges { display: grid; grid-template-columns: repeat(3, 1fr) 0.6fr 1fr; gap: 0.75rem 1rem; margin: 0 }
dt, dd { margin: 0; font-size: 0.8125rem; font-weight: 400; color: var(--muted-foreground) }
dt + dd { font-size: clamp(1.25rem, 2.4vw, 1.75rem); font-weight: 700; line-height: 1.2; letter-spacing: -0.02em; color: var(--foreground) }
dd.danger { color: var(--trouble) }

.progress { display: flex; height: 0.5rem; border-radius: 0.25rem; overflow: hidden }
.progress div { background: var(--state); transition: flex-grow 0.3s }

@media (max-width: 72rem) {
  .gauges { grid-template-columns: repeat(3, 1fr) }
}

@media (max-width: 40rem) {
  .gauges { grid-template-columns: repeat(2, 1fr) }
  .finish { grid-column: 1 / -1 }
}
