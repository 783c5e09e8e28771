.stage { position: relative; container-type: size; outline: 1px solid var(--border) }
.stage :global(.zoomable-buttons) { inset: 12px auto auto 12px }
.finishes { position: absolute; top: 12px; right: 12px; background: var(--paper) }

/* On a phone it stays at the top, to show what the settings further down do. */
@media screen and (max-width: 600px) {
  .stage { position: sticky; top: 0; z-index: 5; order: -1 }
}

@media print {
  .stage { outline: none }
  .finishes, .stage :global(.zoomable-buttons) { display: none }
  .stage :global(.zoomable-frame) { background: none; outline: none }
  .stage :global(.zoomable-picture) { scale: none !important; translate: none !important }
}
