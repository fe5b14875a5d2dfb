.inputs.telescope {
  grid-template-columns: 1fr 1.3fr 0.7fr 1.2fr 1.1fr;
  gap: 0.4rem 1.5rem;
  padding: 0.4rem 1rem;
  border: 1px solid var(--line);
  border-radius: 14px;
  background: var(--panel);
}

@media (min-width: 1101px) {
  .inputs.telescope :global(label) {
    display: flex;
    flex-direction: row;
    align-items: center;
    gap: 0.6rem;
  }
}

@media (max-width: 720px) {
  .inputs.telescope {
    grid-template-columns: repeat(6, minmax(0, 1fr));
    gap: 0.4rem;
    padding: 0.5rem 0.7rem;
  }

  .inputs.telescope :global(label) { grid-column: span 2 }
  .inputs.telescope :global(label):nth-child(-n + 2) { grid-column: span 3 }
}
