/* style.css places these, along with the other notices. */
.row { flex-wrap: nowrap; justify-content: space-between }
