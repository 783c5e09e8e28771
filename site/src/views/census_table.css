.census :global(:is(th, td)) { height: auto; padding: 3px 6px; font-size: 0.85rem; background: none }
.census :global(:is(th, td):first-child) { text-align: start }

.swatch {
  display: inline-block;
  width: 10px;
  height: 10px;
  margin-inline-end: 8px;
  border: 1px solid #43200f80;
  border-radius: 50%;
  background: var(--stone);
}

.ending { margin: 0; font-size: 0.8rem }
