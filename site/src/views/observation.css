.fields { display: grid; grid-template-columns: repeat(4, minmax(0, 1fr)); gap: 0.4rem }

.fields label {
  gap: 0.2rem;
  margin: 0;
  color: var(--muted-foreground);
  font-weight: normal;
  white-space: nowrap;
}

.fields .input { min-width: 0; gap: 0.2rem; padding-inline: 0.5rem }
.fields input { width: 100%; min-width: 0; padding-inline: 0; color: var(--foreground) }

.legend { margin: 0; color: var(--muted-foreground); font-size: 0.8rem; text-align: center }
.legend ol { display: flex; margin: 0; padding: 0; list-style: none }
.legend li { flex: 1; margin: 0; padding-top: 0.15rem; border-top: 0.5rem solid }
.legend figcaption { margin: 0; font-size: inherit }
