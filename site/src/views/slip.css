.destination {
  display: grid;
  justify-items: center;
  gap: 0.3rem;
  padding: 1.6rem 1rem;
  border-radius: 12px;
  outline: 2px dashed #fff6;
  outline-offset: -8px;
  background: var(--paint);
  color: white;
  text-align: center;
}

.destination :global(svg) { width: 2.2rem; height: 2.2rem }
.destination h2 { margin: 0; font: 700 2.1rem / 1.1 var(--font-heading); text-wrap: wrap }
.destination p { margin: 0 }
.others, .away { margin: 0; font-size: 0.92rem }
button { flex: 1 0 12rem; min-height: 3rem }

/* The button takes the focus. It's always in sight, so that doesn't scroll a long slip to its foot. */
footer {
  position: sticky;
  bottom: 0;
  display: flex;
  flex-wrap: wrap;
  align-items: center;
  gap: 0.5rem 1rem;
  margin: -0.5rem 0 0;
  padding-block: 0.5rem var(--inset);
  background: inherit;
}

:global(dialog):has(> .slip) { padding: 0 }
.slip { --inset: 1.5rem; padding: var(--inset) var(--inset) 0; background: inherit }

/* A small phone, or one that's held sideways, has no room for the picture above the button. */
@media (height < 600px) {
  :global(dialog):has(> .slip) { width: 38rem }
  .slip { --inset: 1rem }
  .destination { padding-block: 0.9rem }
  .destination :global(svg) { display: none }
  .destination h2 { font-size: 1.7rem }
}
