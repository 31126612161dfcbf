/* The warning sits on the park's top edge, and slides down the park if that's scrolled away. It
   never reaches the arrows, and takes up no room, so no button moves when it comes or goes. */
.track { display: flex; flex-direction: column; align-items: center; pointer-events: none }

.unsaved {
  position: sticky;
  inset-block: 2px;
  z-index: 1;
  display: flex;
  align-items: center;
  gap: 6px;
  margin: -11px 0 4px;
  padding: 2px 10px;
  border: 2px solid var(--ink);
  border-radius: 14px;
  background: #b3261e;
  color: #fff;
  font-size: 14px;
  font-weight: 700;
  /* The padding and the border take up the rest. */
  line-height: calc(var(--warning-height) - 8px);
}

.unsaved :global(svg) { width: 16px; height: 16px }

/* On a phone the picker is far above the park, so the warning also rides up over the views. */
.while-hiding { margin-top: -100vh }
.while-hiding::before { content: ""; flex: 0 0 100vh }

/* The prize has a button, so the warning stops above it. */
.while-celebrating { height: 18% }

/* A wide, short window keeps the foot of the board in sight, and after a win that has no buttons. */
@media (min-width: 901px) and (max-height: 620px) {
  .while-celebrating .unsaved { position: absolute; inset-block: auto 12px }
}
