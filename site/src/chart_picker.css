.charts { display: grid; grid-template-columns: repeat(4, 1fr); gap: .75rem }

.chart {
  display: grid;
  grid-template-columns: 100%;
  align-content: start;
  gap: .3rem;
  padding: .5rem;
  border: 2px solid transparent;
  border-radius: calc(var(--radius) + .5rem);
  text-align: start;
  white-space: normal;
}

.chart[aria-pressed=true] { border-color: var(--primary); background: var(--card); opacity: 1 }

@media (width < 44rem) {
  .charts { grid-template-columns: repeat(2, 1fr) }
}
