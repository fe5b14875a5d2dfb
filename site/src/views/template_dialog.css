@media screen {
  .template { width: min(56rem, 100vw - 1.5rem); max-width: none }

  .preview {
    display: grid;
    grid-template-columns: repeat(auto-fit, minmax(min(20rem, 100%), 1fr));
    align-items: center;
    gap: 1.5rem;
  }
}

@media print {
  .template { width: auto; max-width: none; margin: 0; padding: 0; border: 0; background: none }
  .preview { display: none }
}

#card { display: block; width: 100% }
.seam { fill: none; stroke: #1668d4; stroke-width: 1.5px; vector-effect: non-scaling-stroke }
h2, p, ol { margin: 0 }
.facts { color: var(--muted-foreground) }
