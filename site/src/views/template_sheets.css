.key { display: flex; flex-wrap: wrap; gap: 0 1em; margin: 0; padding: 0; list-style: none }
.key li { display: flex; align-items: center; gap: 0.4em; margin: 0 }
.key svg { width: 1em; height: 1em }

@media screen {
  .sheet { display: none }
}

.sheet { width: 190mm; margin: 0 1mm; color: black; font: 9pt/1.3 sans-serif; break-inside: avoid }
.sheet + .sheet { break-before: page }
.sheet header { display: flex; justify-content: space-between }
.sheet p { margin: 1mm 0 2mm }
.sheet footer { display: flex; align-items: start; gap: 5mm; margin-top: 3mm }
.tile { display: block; max-width: none; overflow: hidden; outline: 0.2mm dashed black }
.measure { flex: none; box-sizing: border-box; width: 100mm; border-top: 1mm solid black }
