.adjust { width: min(44rem, 100vw - 1rem); max-width: none }
form { max-width: none }
