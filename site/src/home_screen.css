.trip-cards { display: grid; gap: 1.25rem; grid-template-columns: repeat(auto-fill, minmax(min(100%, 20rem), 1fr)) }
.trip-card { padding: 0; overflow: hidden; color: inherit; text-decoration: none }
.trip-card:hover { border-color: var(--primary) }
.trip-card h2 { min-height: 9rem; margin: 0; padding: 1.1rem 1.25rem 4rem; font-size: 1.35rem; --scene-height: 6.5rem }
.trip-card .stack { padding: 1rem 1.25rem 1.25rem; --gap: 0.6rem }
.past .trip-card h2 { filter: grayscale(0.8) }
