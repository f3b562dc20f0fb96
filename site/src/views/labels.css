.tag {
  display: inline-flex;
  align-items: center;
  gap: 0.4em;
  padding: 0.2em 0.6em;
  border-radius: 6px;
  background: var(--wash);
  color: var(--ink);
  font-size: 0.875rem;
  font-weight: 600;
}
