.rating { display: flex; justify-content: center; color: #c7a769 }
.rating :global(svg) { display: block; width: var(--star-size, 1rem); height: var(--star-size, 1rem) }
.won :global(svg) { color: #a8700c; fill: var(--gold) }
