.garden, .beyond { display: grid; gap: 0.4rem }
.garden { grid-template-columns: repeat(5, 1fr) }
.beyond { grid-template-columns: repeat(4, 1fr) }

.tile {
  display: grid;
  grid-template-rows: 1.6rem 2.3em auto;
  gap: 0.2rem;
  place-items: center;
  justify-content: center;
  padding: 0.6rem 0.2rem 0.5rem;
  border: 1px solid var(--line);
  border-radius: var(--radius);
  font: 0.95rem/1.1 var(--serif);
  text-align: center;
}

.tile:hover { background: rgb(163 182 201 / 0.1) }
.tile[aria-current] { border-color: var(--moonlight) }
.tile small { font: 0.72rem var(--font-sans); color: var(--mist) }

@media (max-width: 34rem) {
  .garden { grid-template-columns: repeat(3, 1fr) }
  .tile { grid-template-rows: 1.1rem 1fr auto; gap: 0.25rem; padding-block: 0.45rem 0.3rem; font-size: 0.85rem }
  .tile > :global(svg) { width: 1.1rem; height: 1.1rem }
}

/* The open pond's tile has the theme's colors for a choice, and its par has to follow. */
@media (forced-colors: active) {
  .tile small { color: inherit }
  .tile[aria-current] { border-color: Highlight; background: Highlight; color: HighlightText }
}
