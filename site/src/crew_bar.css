/* It stays under the app's header, and its height never changes. */
.bar {
  --header: 3.25rem;
  position: sticky;
  top: var(--header);
  z-index: 100;
  height: 4.5rem;
  margin: -1.25rem -1rem .5rem;
  background: var(--background);
}
@media (pointer: coarse) and (width >= 48rem) {
  .bar { --header: 4rem }
}

.call-sign {
  display: flex;
  align-items: center;
  gap: .5rem;
  height: 100%;
  margin: 0;
  padding-inline: 1rem;
  font-size: 1.25rem;
  font-weight: 600;
  color: var(--tone);
}
.call-sign :global(time) { margin-inline-start: auto; font-size: 1rem; font-weight: 400; white-space: nowrap }

/* Messages fill the bar, and rise over the app's header if they need more room. */
.messages {
  position: absolute;
  inset: auto 0 0;
  display: flex;
  flex-direction: column;
  justify-content: end;
  min-height: 100%;
  max-height: calc(100% + var(--header));
  pointer-events: none;
}
.messages :global(:has(.alert)) { display: grid; flex-grow: 1; gap: 0 }
.messages :global(.alert) {
  flex-grow: 1;
  align-content: center;
  margin: 0;
  padding: .125rem 1rem;
  border-radius: 0;
  font-size: .875rem;
  line-height: 1.15;
  overflow-wrap: anywhere;
}

/* If there's no room for everything, this gives way. */
.messages > .unsent { display: grid; gap: 0; align-content: safe center; overflow: hidden; animation: unless-quick .4s step-end }
.unsent strong { font-size: 1.0625rem }
.unsent p { margin: 0 }
@keyframes unless-quick { from { opacity: 0 } }
