nav .badge { color: #fff; background: #b93c1c; font-weight: 600 }

.banner {
  display: grid;
  gap: 0.4rem;
  padding: 1.6rem 1.75rem;
  border-radius: calc(var(--radius) * 1.5);
  --scene-height: 7.25rem;
}

.banner .row { --gap: 0.4rem 1rem }
.banner h1 { margin: 0; font-size: 2rem; line-height: 1.15 }
.banner button { color: inherit; background: #ffffff22 }
.banner button:hover { background: #ffffff3a }

@media (max-width: 48rem) {
  /* The words can fill the width here, so the whole scene goes below them. */
  .banner { padding: 1rem 1.1rem var(--scene-height); --scene-height: 4rem }
  .banner h1 { font-size: 1.4rem }
}

@media print {
  .banner { padding: 0; color: inherit; background: none }
}
