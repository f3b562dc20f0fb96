.instead, .meeting { display: grid; justify-items: end; gap: 2px; margin-inline-start: auto }
h3 { margin-bottom: 0.5rem }

@media (max-width: 520px) {
  .has-button :is(.instead, .meeting) {
    order: 1;
    flex-basis: 100%;
    display: flex;
    flex-wrap: wrap;
    align-items: center;
    gap: 2px 0.5rem;
  }
}
