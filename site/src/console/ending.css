.account { display: grid; grid-template-columns: 1fr 1fr; gap: 0.5rem; margin: 0 }
.account div { padding: 0.75rem 1rem; border-radius: 0.625rem; background: color-mix(in srgb, var(--state) 13%, transparent) }
dd { margin: 0; font-size: 2.25rem; font-weight: 700; line-height: 1.15 }
button { flex: auto; min-height: 2.75rem }
