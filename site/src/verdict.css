h2 { margin: 0; font-size: 1.6rem; font-weight: 700; line-height: 1.15 }

.verdict {
  display: grid;
  grid-template-columns: 1fr minmax(0, 42%);
  align-items: center;
  gap: 0 12px;
  padding: 12px 12px 10px 22px;
  border: var(--paper-border);
  border-radius: var(--paper-radius);
  background: var(--paper);
  color: var(--ink);
  scroll-margin: 10px;
}

.verdict p { margin: 8px 0 0 }

/* The margins take in the verdict's lower edge, and any fraction of a pixel that a scroll leaves. */
.after-miss { grid-column: 1 / -1; scroll-margin-bottom: 12px }
.verdict :global(:is(h2, p)) { scroll-margin: 1px }

figure { margin: 0 }
figcaption { margin: 0; color: inherit; font-size: 13px; text-align: center }

.prize {
  position: absolute;
  inset: 16% 0 auto;
  width: min(86%, 380px);
  margin-inline: auto;
  padding: 18px 14px;
  border: 2px solid var(--ink);
  border-radius: 16px;
  background: var(--paper);
  color: var(--ink);
  text-align: center;
  box-shadow: 0 6px 0 rgb(50 80 20 / 0.2);
}

ul { display: grid; grid-template-columns: repeat(3, 1fr); gap: 6px; margin: 10px 0; padding: 0; list-style: none }
li { margin: 0; color: #776b5e; font-size: 13px; line-height: 1.25 }
li :global(.bone) { display: block; width: 72px; margin: 0 auto 4px }
.earned { color: inherit; font-weight: 700 }
.sniffs { margin: 0 0 10px }

.hoard { display: flex; align-items: center; gap: 4px; margin: 0 6px 0 0; font-weight: 700 }
.hoard :global(.bone) { width: 36px }

@media (prefers-reduced-motion: no-preference) {
  .prize, .earned :global(.bone) { animation: pop 0.5s cubic-bezier(0.3, 1.6, 0.6, 1) backwards }
  .earned:nth-child(1) :global(.bone) { animation-delay: 0.3s }
  .earned:nth-child(2) :global(.bone) { animation-delay: 0.55s }
  .earned:nth-child(3) :global(.bone) { animation-delay: 0.8s }
}

@keyframes pop {
  from { opacity: 0; scale: 0.4; rotate: -12deg }
}
