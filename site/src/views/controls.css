.slider { display: grid; grid-template-columns: 6.9em minmax(0, 1fr) 3.8em; align-items: center; gap: 6px }
.slider input { width: 100%; min-width: 0 }
.amount { text-align: end; color: var(--muted-foreground) }
label { font-weight: normal }
