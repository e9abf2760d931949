.cab { width: 100%; max-width: 34rem; margin-inline: auto }

.cab h2, .cab button { margin-block: 0 }

/* A button that gets the focus is scrolled clear of the bar. */
.cab button { scroll-margin-top: 8.5rem }

/* Its height doesn't depend on the status, so no button moves or takes another's place. On a short
   screen it leaves room for "We're busy". */
.status-card {
  display: grid;
  grid-template: minmax(0, 1fr) / minmax(0, 1fr);
  gap: .75rem;
  height: clamp(9rem, 100svh - var(--look-bars) - 10.25rem, 15rem);
  padding: 1rem;
  border: 2px solid var(--tone);
  border-radius: calc(var(--radius) * 2);
  background: var(--tone-soft);
}
/* The status is about to change. The buttons stay lit, since they still take presses. */
.sending .status-card { opacity: .6 }
.status-card > div {
  display: flex;
  flex-direction: column;
  justify-content: safe center;
  gap: .375rem;
  overflow: hidden;
}
.status-card h1 { margin: 0; font-size: 2rem; line-height: 1.15; overflow-wrap: anywhere }
.status-card h1.long { font-size: 1.375rem }
.covering { margin: 0; overflow-y: auto }

/* These have to be easy to hit in gloves. */
.choices { display: grid; grid-template-columns: 1fr 1fr; gap: .625rem }
.choices > .big { flex-direction: column; gap: .125rem; padding-block: .5rem; line-height: 1.25 }
.big {
  width: 100%;
  height: auto;
  min-height: 3.75rem;
  font-size: 1.0625rem;
  white-space: normal;
  overflow-wrap: anywhere;
}
.big[aria-pressed=true] {
  outline: 2px solid var(--primary-text);
  outline-offset: -2px;
  background: var(--selected);
}

/* The page would otherwise get shorter, and a screen at its foot would slide. */
.gone { visibility: hidden }
