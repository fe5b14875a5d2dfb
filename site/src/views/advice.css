p { margin: 0 }
.verdict { min-height: 5rem }
.verdict strong { font: 500 1.75rem/1.3 Georgia, "Times New Roman", serif }
.verdict p, dt { color: var(--muted-foreground) }

.recommendation {
  display: flex;
  align-items: center;
  gap: 0.75rem;
  min-height: 5.5rem;
  padding: 0.5rem 0.75rem;
  border-radius: 10px;
  background: var(--muted);
}

.recommendation p { flex: 1 }
.recommendation b { display: block }
.recommendation button { flex: none; min-width: 8.5rem }

.budget { margin-top: auto }

.meter {
  height: 0.5rem;
  margin-bottom: 0.5rem;
  border-radius: 1rem;
  overflow: hidden;
  background: var(--amber);
}

.meter div { height: 100%; background: var(--pale) }
dl { display: flex; justify-content: space-between; gap: 0.5rem; margin: 0 }
dl > :last-child { text-align: end }
dt { font-size: 0.85rem; font-weight: normal }
dd { margin: 0; font-size: 1.35rem; font-variant-numeric: tabular-nums }
.sacrificed { color: var(--amber) }

/* This leaves room for the small star image. */
@media (max-width: 720px) {
  .verdict { min-height: 7rem; padding-inline-end: 5rem }
  .verdict strong { font-size: 1.4rem }
}
