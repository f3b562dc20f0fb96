/* On a tablet the links share the top bar, which leaves room for just the icon. */
@media (600px < width < 940px) {
  .brand { flex: none }
  .brand span { display: none }
}

header:has(.unsaved) { flex-wrap: wrap; height: auto; padding-block: 0.5rem; row-gap: 0.5rem }
header > .row { margin-inline-start: auto }

/* On a small phone, the name gives way so that Undo takes no line of its own. */
@media (width <= 600px) {
  header:has(.unsaved) .brand { flex: 1 1 0 }
}

.unsaved {
  display: flex;
  flex: 0 0 100%;
  align-items: center;
  padding-block: 0.4rem;
  font-size: 0.92rem;
  white-space: normal;
}

.unsaved span { flex: 1 }

/* Whatever gets the focus has to be scrolled clear of the taller bar. */
:global(html):has(.unsaved) { scroll-padding-top: 10rem }
