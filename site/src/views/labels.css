.tag {
  display: inline-flex;
  align-items: center;
  gap: 0.4em;
  padding: 0.2em 0.6em;
  border-radius: 6px;
  background: var(--wash);
  color: var(--ink);
  font-size: 0.875rem;
  font-weight: 600;
}

.book { display: flex; align-items: center; gap: 0.8rem; min-width: 0 }
.book > div, .contact { display: grid; gap: 2px; overflow-wrap: anywhere }
.contact { min-width: min(15rem, 100%) }
.phone { display: inline-block }

.cover {
  flex: none;
  width: 30px;
  height: 42px;
  border-radius: 2px 5px 5px 2px;
  background:
    linear-gradient(#fffc, #fffc) 10px 9px / 14px 3px no-repeat,
    linear-gradient(#fff8, #fff8) 10px 15px / 9px 2px no-repeat,
    linear-gradient(90deg, #0004 4px, transparent 0),
    var(--paint);
}
