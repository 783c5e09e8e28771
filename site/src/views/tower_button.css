button {
  display: grid;
  justify-items: center;
  gap: 2px;
  height: auto;
  padding: 6px 0 4px;
  font-size: 0.8rem;
}

svg { width: 40px; height: 42px; fill: var(--muted-foreground) }

button[aria-pressed="true"] { border-color: var(--primary) }
button[aria-pressed="true"] svg { fill: var(--primary-text) }
