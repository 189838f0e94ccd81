.modes { display: grid; grid-template-columns: 1fr 1fr; gap: .75rem }

.mode {
  display: grid;
  grid-template-columns: 100%;
  align-content: start;
  gap: .3rem;
  padding: .5rem .75rem;
  border: 2px solid var(--border);
  border-radius: var(--radius);
  text-align: start;
  white-space: normal;
}

.mode[aria-pressed=true] { border-color: var(--primary); background: var(--card); opacity: 1 }
