figure { --axis: 3.25rem; margin: 0; font-size: 0.75rem; color: var(--muted-foreground) }
figcaption { display: flex; flex-wrap: wrap; justify-content: end; gap: 0.25rem 1rem; margin-bottom: 1.25rem; font-size: inherit }

.capacity { --line: var(--done) }
.projected { --line: var(--working) }
.needed { --line: var(--trouble) }
.traffic { --line: light-dark(#7c8aa0, #74839a) }
.key { display: flex; align-items: center; gap: 0.4rem; white-space: nowrap }
.key::before { content: ""; width: 0.9rem; border-top: 3px solid var(--line); border-radius: 2px }

.plot, .batches, .hours { position: relative; margin: 0 0.75rem 0 var(--axis) }
.plot { height: 13rem; cursor: crosshair; touch-action: pan-y }
svg { position: absolute; inset: 0; width: 100%; height: 100%; overflow: visible }
polyline { fill: none; stroke: var(--line); stroke-width: 1.5; stroke-linejoin: round; vector-effect: non-scaling-stroke }
polyline.capacity { stroke-width: 2 }
polygon.needed { fill: color-mix(in srgb, var(--line) 9%, transparent) }
polygon.traffic { fill: color-mix(in srgb, var(--line) 20%, var(--card)); opacity: 0.85 }

.level { position: absolute; inset-inline: 0; border-top: 1px solid var(--border) }
.level span, .batches span { position: absolute; right: calc(100% + 0.5rem); bottom: -0.5rem }
.pause, .now, .cursor { position: absolute; inset-block: 0; pointer-events: none }
.pause {
  container-type: inline-size;
  align-content: end;
  padding-bottom: 0.4rem;
  text-align: center;
  font-weight: 600;
  color: var(--foreground);
  background: repeating-linear-gradient(135deg, color-mix(in srgb, var(--warming) 24%, transparent) 0 2px, transparent 2px 7px);
}
@container (max-width: 2.5rem) { .pause span { display: none } }
.now { border-left: 1.5px solid var(--foreground) }
.now span { position: absolute; bottom: 100%; translate: -50%; font-weight: 600; color: var(--foreground) }

.cursor { border-left: 1px dashed var(--muted-foreground); z-index: 1 }
.readout {
  position: absolute;
  bottom: 0.5rem;
  left: 0.5rem;
  padding: 0.4rem 0.6rem;
  border: 1px solid var(--border);
  border-radius: 0.5rem;
  background: var(--card);
  color: var(--foreground);
  box-shadow: 0 4px 14px #0003;
}
.flipped .readout { left: auto; right: 0.5rem }

.batches { height: 1.5rem; margin-top: 0.75rem; border-bottom: 1px solid var(--border) }
.batches span { bottom: 0 }
.block { position: absolute; bottom: 0; min-width: 2px; min-height: 2px; margin-right: 1px; border-radius: 2px 2px 0 0 }
.past { background: var(--done) }
.current { background: var(--working) }
.planned { background: color-mix(in srgb, var(--working) 35%, transparent) }

.hours { height: 1.4rem }
.hours span { position: absolute; top: 0.3rem; translate: -50% }
@media (max-width: 36rem) { .hours span:nth-child(even) { display: none } }
