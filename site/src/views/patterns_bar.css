.patterns { display: flex; gap: 0.25rem; padding: 2px; overflow-x: auto; scrollbar-width: thin }
.patterns button { flex: 1 0 auto; height: auto; padding: 0.3rem 0.6rem; gap: 0.5rem }
.patterns :global(.thumbnail) { width: 2.4rem; height: 2.4rem }
.patterns span { text-align: start; line-height: 1.2 }
.patterns small { display: block; color: var(--muted-foreground); font-weight: normal }
