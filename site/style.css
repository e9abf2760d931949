@import "stet/look";

/* Red, amber and green are kept for cover, so everything else is blue. */
@palette { color: #1d4f91; gray: cool }

/* The board needs the whole window. */
@media (width >= 56rem) {
  .shell > header, .shell > main { width: 100%; max-width: none; padding-inline: 1.5rem }
}

/* A dialog that's opened from a table's row would otherwise be aligned as its cell is. */
dialog { text-align: start; white-space: normal }

.slim { max-width: 28rem }

/* Signing in */
.welcome { margin-block: 8vh 1.5rem; text-align: center }
.welcome > svg { width: 3rem; height: 3rem; margin-inline: auto; color: var(--primary-text) }
.sign-in { width: 100%; max-width: 24rem; margin-inline: auto }
.signed-out { visibility: hidden }
.sign-in-again { width: 26rem; border: 0; background: none; box-shadow: none }
.sign-in-again[open] { display: grid; gap: 1rem }
.sign-in-again > .row { order: -1 }
.sign-in-again::backdrop { background: var(--background) }
fieldset[name=code] { display: contents }

/* Lists and forms */
.badges { display: inline-flex; flex-wrap: wrap; gap: .25rem }
.row-buttons { display: inline-flex }
.add-name { max-width: 28rem; align-items: start }
.add-name > div { flex: 1 }
.field { --gap: .375rem }

/* A crew's status */
.is-free { --tone: var(--success); --tone-soft: var(--success-soft) }
.is-moving { --tone: var(--primary-text); --tone-soft: var(--selected) }
.is-busy { --tone: var(--destructive); --tone-soft: var(--destructive-soft) }
.is-resting { --tone: var(--muted-foreground); --tone-soft: var(--secondary) }
.stale { filter: grayscale(1); opacity: .6 }

/* A district's cover. An uncovered one is filled in, so that it stands out without its color too. */
.level-uncovered {
  --mark: var(--destructive-fill);
  --fill: var(--destructive-fill);
  --ink: var(--destructive-foreground);
}
.level-one_crew {
  --mark: var(--warning-mark);
  --fill: var(--warning-soft);
  --ink: var(--foreground);
}
.level-covered {
  --mark: var(--success-mark);
  --fill: var(--success-soft);
  --ink: var(--foreground);
}

/* A part of the board */
.group { display: grid; gap: .625rem }
.group > h2 { margin: 0; font-size: 1rem }
.count { margin-inline-start: .5rem; font-weight: 400; color: var(--muted-foreground) }
.plans { margin: 0; padding: 0; list-style: none }
