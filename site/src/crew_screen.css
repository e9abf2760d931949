.cab { width: 100%; max-width: 34rem; margin-inline: auto }

.cab h2, .cab button { margin-block: 0 }

.status-card {
  display: grid;
  gap: 1rem;
  padding: 1.25rem;
  border: 2px solid var(--tone);
  border-radius: calc(var(--radius) * 2);
  background: var(--tone-soft);
}
/* The status is about to change. The buttons stay lit, since they still take presses. */
.sending .status-card { opacity: .6 }
.status-card > div { --gap: .375rem }
.status-card h1 { font-size: 2rem; line-height: 1.15; overflow-wrap: anywhere }

.call-sign { display: flex; align-items: center; gap: .5rem; font-weight: 600; color: var(--tone) }
.call-sign :global(time) { margin-inline-start: auto; font-weight: 400 }

/* These have to be easy to hit in gloves. */
.choices { display: grid; grid-template-columns: 1fr 1fr; gap: .625rem }
.choices > .big { flex-direction: column; gap: .125rem; padding-block: .5rem; line-height: 1.25 }
.big {
  width: 100%;
  height: auto;
  min-height: 3.75rem;
  font-size: 1.0625rem;
  white-space: normal;
  overflow-wrap: anywhere;
}
.big[aria-pressed=true] {
  outline: 2px solid var(--primary-text);
  outline-offset: -2px;
  background: var(--selected);
}

/* This lies over the header, where it moves no button and the page's own notices can't cover it. */
.unsent {
  position: fixed;
  inset: 0 0 auto;
  z-index: 100;
  display: block;
  padding-block: .5rem;
  border-radius: 0;
  text-align: center;
  pointer-events: none;
  animation: unless-quick .4s step-end;
}
.unsent strong { font-size: 1.125rem }
@keyframes unless-quick { from { opacity: 0 } }
