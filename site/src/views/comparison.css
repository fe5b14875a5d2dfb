#comparison > header { justify-content: space-between; gap: 0.5rem 2rem }
#comparison :global(.legend) { flex: 0 1 24rem }
hgroup p { margin: 0.2rem 0 0 }

ul {
  display: grid;
  grid-template-columns: repeat(auto-fill, minmax(15rem, 1fr));
  gap: 0.75rem;
  margin: 0;
  padding: 0;
  list-style: none;
  outline: none;
}

li {
  margin: 0;
  padding: 0.5rem 0.75rem 0.75rem;
  border: 1px solid var(--line);
  border-radius: 10px;
}

.entry { display: flex; flex-direction: column; gap: 0.5rem; background: var(--night) }
.current { border-color: var(--amber) }
.entry header { display: flex; align-items: center; height: 2.25rem }
.entry header button { flex: none }
h3, input { flex: 1; min-width: 0; margin: 0; font-size: 1rem; font-weight: 600 }
input { margin-inline-start: -0.4rem; padding-inline: 0.4rem }
input:not(:hover, :focus) { border-color: transparent; background: none; box-shadow: none }

.vacancy {
  display: grid;
  place-content: center;
  padding: 2rem;
  border-style: dashed;
  color: var(--muted-foreground);
  text-align: center;
}

.portrait { position: relative; aspect-ratio: 1 }
.marks { position: absolute; inset: 0; width: 100%; height: 100% }

.portrait :global(.thumbnail), .unturned {
  position: absolute;
  right: -2%;
  bottom: -2%;
  width: 23%;
  height: 23%;
}

dl { display: grid; grid-template-columns: 1fr auto; gap: 0.1rem 0.5rem; margin: 0 }
dt { margin: 0; color: var(--muted-foreground); font-weight: normal }
dd { margin: 0; text-align: end; font-variant-numeric: tabular-nums }

@media (max-width: 560px) {
  ul { grid-template-columns: repeat(2, minmax(0, 1fr)); gap: 0.4rem }
  li { padding-inline: 0.5rem }
  dl { display: block }
  dd { margin-bottom: 0.25rem; text-align: start }
}
