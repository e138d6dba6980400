.price-break { display: grid; grid-template-columns: minmax(0, 1fr) minmax(0, 1fr) auto; gap: 0.5rem; align-items: start }

/* This is level with the fields, below their labels. */
.price-break > button { margin-top: 1.6rem }
