.advice {
  display: flex;
  align-items: center;
  justify-content: center;
  gap: 8px;
  margin: 0;
  padding: 8px 14px;
  border: 2px solid var(--ink);
  border-radius: 14px;
  background: #fff3bf;
  color: var(--ink);
  font-size: 1.05rem;
  font-weight: 700;
  line-height: 1.25;
}

.advice :global(svg) { flex: none; width: 20px; height: 20px }

.under { scroll-margin: 10px }
.under .advice { margin-top: 8px }

.over { display: grid }
.over > :global(*) { grid-area: 1 / 1 }

/* The advice hangs under the hedge's sign, and slides down the park if the hedge is scrolled away. */
.over [role="status"] { position: sticky; top: 6px; place-self: start center; margin: 38% 10px 0 }
.over .advice { box-shadow: 0 3px 0 rgb(0 0 0 / 0.25) }

/* The warning of unsaved moves slides down too, so the advice leaves room for it. */
.over:has(:global(.unsaved)) [role="status"] { top: calc(6px + var(--warning-height)) }

@media (max-width: 520px) {
  .advice { padding: 5px 10px; font-size: 14px }
}
