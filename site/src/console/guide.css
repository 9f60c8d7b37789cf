.guide { box-shadow: 0 6px 24px light-dark(#1b2a5212, #0006); outline: none }
.emblem { display: grid; place-items: center; width: 3rem; height: 3rem; border-radius: 50%; font-size: 1.5rem; color: var(--tone); background: color-mix(in srgb, var(--tone) 15%, transparent) }
.trouble { --tone: var(--trouble) }
.warming { --tone: var(--warming) }
.done { --tone: var(--done) }
.countdown strong { display: block; font-size: 2.5rem; line-height: 1.15; letter-spacing: -0.02em }

button { min-height: 2.75rem }
.verdict button { flex: 1 }
.trial-names { color: var(--foreground) }
form button { width: 100% }
