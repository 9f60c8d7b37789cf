.racks { display: grid; grid-template-columns: fit-content(7rem) minmax(0, 1fr) auto; gap: 3px 0.75rem }
.rack { display: grid; grid-column: 1 / -1; grid-template-columns: subgrid; align-items: center }
.heading { display: flex; flex-wrap: wrap; align-items: center; gap: 0 0.5rem }
.rack .name { font-weight: 600 }
.rack small { min-width: 2.25rem; text-align: end }
.tiles { display: grid; grid-template-columns: repeat(20, minmax(0, 1fr)); gap: 3px }

.tile {
  --empty: color-mix(in srgb, var(--state) 20%, transparent);
  display: grid;
  place-items: center;
  height: 1.375rem;
  min-height: 0;
  padding: 0;
  border-radius: 4px;
  background: linear-gradient(to right, var(--state) var(--credit, 100%), var(--empty) 0);
  color: var(--card);
  font-size: 0.75rem;
  font-weight: 700;
  line-height: 1;
}
button.tile:hover { filter: brightness(1.12) }
.tile.is-working, .tile.is-stuck, .tile.is-exception { background: var(--state) }
.tile.is-unknown { background: var(--empty); color: var(--state); border: 1.5px dashed var(--state) }
.tile.offered { background: color-mix(in srgb, var(--working) 22%, transparent); box-shadow: inset 0 0 0 2px var(--working) }

.legend { display: flex; flex-wrap: wrap; gap: 0.375rem 1rem; margin: 1rem 0 0; padding: 0; font-size: 0.8125rem; color: var(--muted-foreground) }
.legend li { display: flex; align-items: center; gap: 0.375rem; margin: 0 }
.legend b { color: var(--foreground) }
.legend .tile { width: 1.125rem; height: 1rem }
.legend .is-warming { --credit: 55% }

@media (prefers-reduced-motion: no-preference) {
  button.is-working { animation: breathe 1.2s ease-in-out infinite alternate }
}
@keyframes breathe { to { opacity: 0.6 } }

@media (max-width: 36rem) {
  .racks { row-gap: 0.75rem }
  .tiles { grid-template-columns: repeat(10, minmax(0, 1fr)) }
}
