button { min-width: 4.5rem; min-height: 2.75rem }
label { padding-block: 0.65rem }
h3 { margin-bottom: 0.5rem }
.attendance { order: 2; flex-basis: 100% }
.attendance:empty { display: none }
.choices { --gap: 1rem }
.narrow-away { display: flex }

.narrow-away button {
  width: 3rem;
  min-width: 0;
  justify-content: center;
  font-size: 0.8125rem;
  line-height: 1.25;
  text-align: center;
  white-space: normal;
}

/* On a phone, it reaches into the card's padding to leave the book more room. */
@media (max-width: 520px) {
  .narrow-away { margin-inline-end: -0.75rem }
}
