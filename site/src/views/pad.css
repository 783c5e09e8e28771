.drawing-board {
  display: grid;
  grid-template: auto auto minmax(0, 1fr) auto / minmax(0, 1fr);
  gap: 8px;
  padding: 12px 16px;
}

header { display: flex; align-items: center; justify-content: space-between }
.tools { --gap: 4px }
.hint { min-height: 2lh; margin: 0; font-size: 0.85rem }

.sheet { container-type: size; overflow: hidden; border: 1px solid var(--border); border-radius: var(--radius); background: var(--card) }
#pad { display: block; width: 100%; height: 100%; cursor: crosshair; touch-action: none; user-select: none; outline: none }
.sheet:has(:focus-visible) { outline: 2px solid var(--ring) }

/* The button's room is kept while it's away, so that the pad stays put. */
footer { display: grid; grid-template: minmax(2rem, auto) / minmax(0, 1fr) 7rem; align-items: start; gap: 8px; outline: none }
footer button { height: 2rem; min-height: 0; padding: 0 }

.legend { display: flex; flex-wrap: wrap; gap: 0 16px; margin: 0; padding: 0; list-style: none; font-size: 0.8rem }
.legend li { display: flex; align-items: center; gap: 6px; margin: 0 }
.legend li::before { content: ""; width: 18px }
.legend .seated::before { border-top: 4px solid var(--ledge) }
.legend .bare::before { border-top: 4px dotted var(--narrow-ledge) }
.legend .cramped::before { border-top: 4px dashed var(--cramped-ledge) }
