.legend { margin: 0; color: var(--muted-foreground); font-size: 0.8rem; text-align: center }
.legend ol { display: flex; margin: 0; padding: 0; list-style: none }
.legend li { flex: 1; margin: 0; padding-top: 0.15rem; border-top: 0.5rem solid }
.legend figcaption { margin: 0; font-size: inherit }
