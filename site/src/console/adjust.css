.adjust { width: min(64rem, 100vw - 1rem); max-width: none }
form { max-width: none }

/* This keeps Apply in view on a laptop's screen. */
form :global(.paste) { --code-min-height: 7rem; --code-max-height: 7rem }

/* The dialog reaches the corner where toasts appear, so its buttons keep to the other side. */
footer { justify-content: start }
