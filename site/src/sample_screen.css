.sample-header { display: flex; gap: 1rem; align-items: center }
.sample-header hgroup { flex: 1 1 9rem; min-width: 0; overflow-wrap: anywhere }
.sample-header > :global(button) { flex: none }
