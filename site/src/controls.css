/* The padding puts each pair of arrows under its dog. */
.arrows {
  display: grid;
  grid-template-columns: repeat(6, 1fr);
  margin-top: -1px;
  padding: 0 2% 12px;
  background: var(--lawn);
}

.arrows div { display: flex; justify-content: center; gap: 2px; padding-inline: 4% }

.arrows button {
  flex: 0 1 42px;
  min-width: 0;
  min-height: 38px;
  padding: 0;
  border: 2px solid var(--ink);
  border-radius: 10px;
  background: var(--leash);
  color: var(--on-leash);
  box-shadow: 0 2px 0 var(--ink);
  outline-color: var(--ink);
  touch-action: manipulation;
  transition: background-color 0.4s, color 0.4s;
}

.arrows :global(svg) { width: 20px; height: 20px; stroke-width: 3 }
.arrows button:enabled:hover { filter: brightness(1.12) }
.arrows button:enabled:active { translate: 0 2px; box-shadow: none }

/* A sniff's arrow has a ring, and a pointer beneath it. */
.arrows .advised { position: relative; z-index: 1; box-shadow: 0 0 0 2px #fff, 0 0 0 4px var(--ink) }

.advised::after {
  content: "";
  position: absolute;
  top: calc(100% - 2px);
  border: 8px solid transparent;
  border-bottom-color: var(--ink);
}

.toolbar { display: flex; align-items: center; gap: 4px; min-height: 60px; padding: 8px 10px 8px 16px; scroll-margin: 4px }
.toolbar button { padding-inline: 9px; white-space: nowrap }
.call-count { margin: 0 auto 0 0; padding-right: 4px; font-weight: 700; line-height: 1.1 }
.sniff { margin-right: auto }

/* A sentence to a line keeps the toolbar to one row, which is all that a wide window leaves room for. */
.not-free { display: flex; align-items: center; gap: 8px; margin-right: auto; padding-inline: 4px }
.not-free p { width: min-content; margin: 0; line-height: 1.2 }
.not-free span { white-space: nowrap }

/* On the narrowest phones, this and the count take two lines each. */
.toolbar .primary { flex: 0 1 auto; padding-block: 4px; font-weight: 700; line-height: 1.1; white-space: normal }

@media (max-width: 520px) {
  .arrows div { gap: 1px; padding-inline: 2% }
  .toolbar { gap: 0; padding-inline: 10px 8px; font-size: 14px }
  .toolbar button { padding-inline: 6px; font-size: inherit }
}

/* On a small phone, one row is too tight after a miss. */
@media (max-width: 380px) {
  .toolbar:has(.not-free) { flex-wrap: wrap; row-gap: 4px }
  .not-free { order: -1; width: 100%; padding: 0 }
  .not-free p { flex: 1 }
}
