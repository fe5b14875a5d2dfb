.toolbox { display: grid; grid-template-columns: minmax(0, 1fr); gap: 0.5rem }
.segmented { display: flex }
.segmented button { flex: 1 1 auto; min-width: 0; padding-inline: 0.25rem; gap: 0.3rem }
.swatch { flex: none; width: 0.8rem; height: 0.8rem; border-radius: 50%; outline: 1px solid #fff4 }

.symmetry {
  display: grid;
  grid-template-columns: 4.5rem minmax(0, 1fr) auto;
  align-items: center;
  gap: 0.5rem;
}

.symmetry label { margin: 0 }
