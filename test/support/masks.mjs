// Masks as the page saves them, with a digit for each cell.

// `quartersOf` gives the quarters of the light that get through each cell inside the rim.
export function drawn(quartersOf) {
  const cells = Array.from({ length: 128 * 128 }, (_, cell) => {
    const isInside = Math.hypot((cell % 128) - 63.5, Math.floor(cell / 128) - 63.5) <= 64;
    return isInside ? quartersOf(cell) : 0;
  });
  return cells.join("");
}

// Eight masks, from "Kept 0" on.
export function fullShelf(digitsOf) {
  return Array.from({ length: 8 }, (_, at) => ({ digits: digitsOf(at), name: `Kept ${at}` }));
}
