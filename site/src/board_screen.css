.summary { display: grid; gap: .75rem }
.summary .outlook { font-size: 1rem; font-weight: 600; color: var(--foreground) }

/* There's one piece for each district. */
.strip { display: flex; gap: 2px; height: .625rem }
.strip > span { flex: 1; border-radius: 2px; background: var(--mark) }

.board {
  display: grid;
  grid-template: "advice" "districts" "roll" "news" / minmax(0, 1fr);
  align-items: start;
  gap: 1.5rem;
}
.districts { grid-area: districts; --gap: 1.5rem }
.advice { grid-area: advice }
.roll { grid-area: roll }
.news { grid-area: news }

@media (width >= 56rem) {
  .board {
    grid-template: "advice roll" auto "districts roll" auto "news roll" 1fr / minmax(0, 1fr) 22rem;
  }
}

/* On a control room's monitor, all of it is in view at once. */
@media (width >= 78rem) {
  .board {
    grid-template: "districts advice roll" auto "districts news roll" 1fr / minmax(0, 4fr) minmax(0, 3fr) 21rem;
  }
}
