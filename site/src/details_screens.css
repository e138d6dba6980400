form { max-width: 56rem; --column-width: 20rem }
.columns { align-items: start }
