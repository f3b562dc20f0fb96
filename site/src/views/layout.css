/* On a tablet the links share the top bar, which leaves room for just the icon. */
@media (600px < width < 940px) {
  .brand { flex: none }
  .brand span { display: none }
}
