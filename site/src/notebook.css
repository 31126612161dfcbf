.notebook { display: grid; grid-template-columns: minmax(0, 1fr); gap: 10px }
header { display: flex; flex-wrap: wrap; align-items: center; gap: 4px 10px }
h2 { margin: 0; font-size: 1.25rem; font-weight: 700; white-space: nowrap }
.found { color: var(--muted-foreground) }
label { margin-left: auto; font-weight: 400 }
.par { font-size: 13px }
.fits { display: flex; flex-basis: 100% }
.fit { gap: 6px; margin: 0; padding: 3px 10px; border: 1px solid; font-size: inherit; font-weight: 700; white-space: normal }
.fit :global(svg) { width: 18px; height: 18px }

.views {
  display: grid;
  grid-template-columns: repeat(auto-fill, minmax(140px, 1fr));
  gap: 12px;
  margin: 0;
  padding: 0;
  list-style: none;
}

.view {
  display: grid;
  align-content: space-between;
  margin: 0;
  padding-block: 8px;
  border: var(--paper-border);
  border-radius: var(--paper-radius);
  background: var(--paper);
  color: var(--ink);
  box-shadow: 0 2px 4px rgb(60 40 10 / 0.1);
}

.straight .caption { color: var(--good); font-weight: 700 }
.sliding { --paper: #e6f1fb; border-color: #1f5c99 }
.sliding .caption { margin-inline: 4px; border-radius: 8px; background: #1f5c99; color: #fff; font-weight: 700 }
.worse .caption { color: var(--bad); font-weight: 700 }
.picked { outline: 3px solid var(--primary-text) }
.caption { margin: 0; font-size: 13px; text-align: center }

@media (prefers-reduced-motion: no-preference) {
  .view { animation: arrive 0.35s ease-out }
}

@keyframes arrive {
  from { opacity: 0; scale: 0.8; rotate: -6deg }
}

@media (max-width: 900px) {
  header, label { font-size: 13px }
  .views { display: flex; gap: 6px; margin: -4px -10px; padding: 4px 10px; overflow-x: auto }
  .view { flex: 0 0 112px }
  .caption { font-size: 12px }
}
