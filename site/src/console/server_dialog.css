.stack { --gap: 0.625rem }
.choice { display: grid; gap: 0; width: 100%; justify-content: start; padding: 0.6rem 0.8rem; border: 1px solid var(--border); border-radius: 0.5rem; text-align: start }
.choice:hover { border-color: var(--working); background: color-mix(in srgb, var(--working) 8%, transparent) }
