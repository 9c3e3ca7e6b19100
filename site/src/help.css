.rules { display: grid; gap: 0.8rem; margin: 0.75rem 0 1.25rem; padding: 0; list-style: none }

.rules li {
  display: grid;
  grid-template-columns: 1.7rem 1fr;
  gap: 1rem;
  align-items: center;
  margin: 0;
  font: 1.05rem/1.35 var(--serif);
}

.rules li > :global(svg) { width: 1.7rem; height: 1.7rem }
.keys { display: grid; grid-template-columns: 1fr 1fr; gap: 0.3rem 2rem }

/* The rules fit a phone's screen without scrolling. */
@media (max-width: 40rem) {
  .rules { gap: 0.5rem; margin: 0.5rem -0.5rem 0 }
  .rules li { gap: 0.6rem; font-size: 0.94rem; line-height: 1.28 }
}
