.plans { padding-block: .75rem }
.plans h2 small { margin-inline-start: .25rem; font-weight: 400 }
ol { margin: 0; padding-inline-start: 1.5rem }
li { margin: .5rem 0 0 }
.steps { margin: 0 0 .25rem }

.planned-search { width: 94%; height: 94%; border: 3px solid var(--patrol); border-radius: 50%; box-shadow: 0 0 2.5cqw var(--patrol) }

@media (width < 50rem) {
  .plans { order: -1 }
}
