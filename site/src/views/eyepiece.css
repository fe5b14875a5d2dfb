#eyepiece {
  position: relative;
  width: 100%;
  max-width: var(--round-width);
  aspect-ratio: 1;
  margin-inline: auto;
  background: radial-gradient(closest-side, black 99.5%, transparent);
}

#sky {
  position: absolute;
  inset: 0;
  width: 100%;
  height: 100%;
  cursor: crosshair;
  touch-action: none;
  user-select: none;
}

text { fill: var(--muted-foreground); font-size: 6px; text-anchor: middle }
text.ruler { text-anchor: end }
.rule { fill: none; stroke: var(--muted-foreground); stroke-width: 0.6 }
.companion { fill: transparent; stroke: var(--amber); stroke-width: 0.7 }
#sky .companion { cursor: grab }

.peek {
  display: none;
  position: absolute;
  top: 3.25rem;
  right: 0.5rem;
  width: 4.75rem;
  pointer-events: none;
}

@media (max-width: 720px) {
  .peek { display: block }
}
