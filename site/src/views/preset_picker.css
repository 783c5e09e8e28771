.presets { display: grid; grid-template-columns: repeat(3, 1fr); gap: 6px }

/* Bare is the seventh, and has a low row to itself. */
.presets :global(button:last-child) { grid-column: 1 / -1; grid-auto-flow: column; justify-content: center; gap: 6px; padding: 4px }
.presets :global(button:last-child svg) { width: 16px; height: 22px }
