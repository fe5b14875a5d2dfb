.fields { display: grid; grid-template-columns: repeat(3, minmax(0, 1fr)); gap: 0.4rem }

.fields label {
  gap: 0.2rem;
  margin: 0;
  color: var(--muted-foreground);
  font-weight: normal;
  white-space: nowrap;
}

.fields .input { min-width: 0; gap: 0.2rem; padding-inline: 0.5rem }
.fields input { width: 100%; min-width: 0; padding-inline: 0; color: var(--foreground) }

.telescope {
  grid-template-columns: 1fr 1.3fr 0.7fr 1.2fr 1.1fr;
  gap: 0.4rem 1.5rem;
  padding: 0.4rem 1rem;
  border: 1px solid var(--line);
  border-radius: 14px;
  background: var(--panel);
}

@media (min-width: 1101px) {
  .telescope label { display: flex; flex-direction: row; align-items: center; gap: 0.6rem }
}

@media (max-width: 720px) {
  .telescope { grid-template-columns: repeat(6, minmax(0, 1fr)); gap: 0.4rem; padding: 0.5rem 0.7rem }
  .telescope label { grid-column: span 2 }
  .telescope label:nth-child(-n + 2) { grid-column: span 3 }
}

.legend { margin: 0; color: var(--muted-foreground); font-size: 0.8rem; text-align: center }
.legend ol { display: flex; margin: 0; padding: 0; list-style: none }
.legend li { flex: 1; margin: 0; padding-top: 0.15rem; border-top: 0.5rem solid }
.legend figcaption { margin: 0; font-size: inherit }
