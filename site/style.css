@import "stet/look";

@palette { color: #3b5bdb; gray: cool }

:root {
  --mono: ui-monospace, "SF Mono", Menlo, Consolas, "DejaVu Sans Mono", monospace;
  --gutter: clamp(0.75rem, 2vw, 1.5rem);

  /* A server's state has the same color wherever it's shown. */
  --waiting: light-dark(#c3ccd9, #465262);
  --working: light-dark(#3b5bdb, #7c9cff);
  --warming: light-dark(#eba11f, #f5b342);
  --done: light-dark(#14a077, #34c79a);
  --trouble: light-dark(#d6334b, #ff6b7f);
  --exception: light-dark(#8b5cc7, #b794f0);
}

.is-waiting { --state: var(--waiting) }
.is-working { --state: var(--working) }
.is-warming { --state: var(--warming) }
.is-done { --state: var(--done) }
.is-stuck, .is-unknown { --state: var(--trouble) }
.is-exception { --state: var(--exception) }

body { background: light-dark(#f2f4f8, #0c0f14); font-variant-numeric: tabular-nums }

.panel {
  display: flex;
  flex-direction: column;
  gap: 0.875rem;
  min-width: 0;
  padding: clamp(0.875rem, 2vw, 1.25rem);
  border: 1px solid var(--border);
  border-radius: 0.875rem;
  background: var(--card);
}

.panel tr:not(:hover) { --row-background: var(--card) }
.panel thead th { background: var(--card) }
.panel :is(h2, p, .list) { margin-block: 0 }

header.row { align-items: center }
h2 { font-size: 1.05rem }
.headline { font-size: 1.5rem; letter-spacing: -0.015em }
.reason { color: var(--muted-foreground) }
.hint { font-size: 0.8125rem }
.name { font-family: var(--mono); font-size: 0.875em; overflow-wrap: anywhere }
input:user-invalid { color: var(--trouble) }
