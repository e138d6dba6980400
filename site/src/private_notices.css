/* These go above Stet's own notices, or on a phone where the toasts do, clear of the pad. */
.private-notices { position: fixed; z-index: 100; inset: auto 1rem 5.25rem; display: grid; gap: 0.5rem; width: fit-content; margin-inline: auto }

@media (width <= 48rem) {
  .private-notices { inset: 0.25rem 5.75rem auto 0.5rem; width: auto }
}

.row { flex-wrap: nowrap; justify-content: space-between }
