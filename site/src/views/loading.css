form, label, textarea { max-width: none }

textarea {
  width: 100%;
  height: 13rem;
  font: 0.875rem / 1.6 ui-monospace, monospace;
  white-space: pre;
  field-sizing: fixed;
}

[role=status] ul { max-height: 12rem; overflow-y: auto }
