.inputs { display: grid; grid-template-columns: repeat(3, minmax(0, 1fr)); gap: 0.4rem }

.inputs label {
  gap: 0.2rem;
  margin: 0;
  color: var(--muted-foreground);
  font-weight: normal;
  white-space: nowrap;
}

.inputs .input { min-width: 0; gap: 0.2rem; padding-inline: 0.5rem }
.inputs input { width: 100%; min-width: 0; padding-inline: 0; color: var(--foreground) }
