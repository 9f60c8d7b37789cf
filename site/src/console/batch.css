.steps, .members { display: grid; gap: 0.375rem; margin: 0; padding: 0; list-style: none }
li { margin: 0 }

.steps { grid-template-columns: repeat(4, 1fr); font-size: 0.8125rem; color: var(--muted-foreground) }
.steps li::before { content: ""; display: block; height: 5px; margin-bottom: 0.25rem; border-radius: 3px; background: var(--bar, var(--border)); transition: background 0.3s }
.steps .passed { --bar: var(--done) }
.steps [aria-current=step] { --bar: var(--working); color: var(--foreground); font-weight: 600 }

header { align-items: center }
.script { border: 1px solid var(--border); border-radius: 0.5rem; overflow: hidden }
.script > :global(:first-child) { margin: 0; border: 0; border-radius: 0 }
.script > :global(:first-child pre) { display: none }
.caution { padding: 0.5rem 0.75rem 0; font-size: 0.8125rem; font-weight: 600 }
.command { max-height: 7rem; margin: 0; padding: 0.5rem 0.75rem; border: 0; background: none; overflow: auto; font-family: var(--mono); font-size: 0.8125rem; line-height: 1.55; white-space: pre-wrap; outline-offset: -2px }

.members { grid-template-columns: repeat(auto-fill, minmax(9.75rem, 1fr)); outline: none }
.members li {
  display: flex;
  align-items: center;
  justify-content: space-between;
  padding: 0.3rem 0.25rem 0.3rem 0.625rem;
  border-radius: 0.5rem;
  background: color-mix(in srgb, var(--working) 9%, transparent);
  line-height: 1.25;
}
.members .name { font-weight: 600 }
.members small { display: block; font-size: 0.75rem }
.members li.dropped { background: color-mix(in srgb, var(--trouble) 9%, transparent) }
.dropped .name { text-decoration: line-through }

footer { display: flex; gap: 0.5rem }
footer button { min-height: 2.75rem }
footer .primary { flex: 1; font-size: 1rem }
