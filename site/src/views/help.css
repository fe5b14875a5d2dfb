.help { width: min(42rem, 100vw - 1.5rem); max-width: none }
h2 { outline: none }
