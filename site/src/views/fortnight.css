.days {
  display: grid;
  grid-template-columns: repeat(auto-fill, minmax(min(26rem, 100%), 1fr));
  align-items: start;
  gap: 1rem;
}

.stop-row { display: flex; flex: 1; align-items: center; gap: 0.25rem }
.names { display: grid; flex: 1; margin-inline-start: 0.5rem; overflow-wrap: anywhere }
.names b { font: 700 1.1rem var(--font-heading) }

.stop-row :global(.hamlet) {
  flex: none;
  width: 72px;
  height: 42px;
  border-radius: 6px;
  background: light-dark(#cfe6ee, #2b3550);
}

@media (max-width: 520px) {
  .stop-row :global(.hamlet) { display: none }
}
