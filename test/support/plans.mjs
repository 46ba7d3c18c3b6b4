// Parts of a plan, as the page saves them.

// Columns and rows count from 1, as they do on the page.
export const piece = (kind, column, row, facing = "south") => ({ kind, corner: { x: column - 1, y: row - 1 }, facing });
