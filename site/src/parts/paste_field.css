.paste { --gap: 0.5rem; --code-min-height: 12rem; --code-max-height: 12rem; min-width: 0 }
.problems { margin: 0; padding: 0; list-style: none; overflow-wrap: anywhere }
