.destination {
  display: grid;
  justify-items: center;
  gap: 0.3rem;
  padding: 1.6rem 1rem;
  border-radius: 12px;
  outline: 2px dashed #fff6;
  outline-offset: -8px;
  background: var(--paint);
  color: white;
  text-align: center;
}

.destination :global(svg) { width: 2.2rem; height: 2.2rem }
.destination h2 { margin: 0; font: 700 2.1rem / 1.1 var(--font-heading); text-wrap: wrap }
.destination p { margin: 0 }
.others, .away { margin: 0; font-size: 0.92rem }
button { width: 100%; min-height: 3rem }
