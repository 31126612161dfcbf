.picker { display: grid; grid-template-columns: repeat(6, minmax(0, 1fr)) minmax(0, 1.3fr); gap: 8px }

button {
  display: flex;
  flex-direction: column;
  gap: 0;
  height: auto;
  padding: 0 0 5px;
  border-radius: 14px;
  font-weight: 700;
  white-space: nowrap;
  touch-action: manipulation;
}

.pick {
  border: 2px solid var(--leash);
  border-bottom-width: 5px;
  background: var(--paper);
  color: var(--ink);
  font-size: 13px;
  transition: translate 0.15s, background-color 0.15s;
}

.pick[aria-pressed="true"] {
  border-color: var(--foreground);
  background: var(--leash);
  color: var(--on-leash);
  translate: 0 -4px;
}

.pick :global(svg) { width: min(100%, 56px); height: auto }
.peek { gap: 2px; padding: 0 }
.peek:disabled { border: 2px dashed; background: none; color: var(--muted-foreground); opacity: 1 }
.peek :global(svg) { width: 24px; height: 24px }

@media (max-width: 520px) {
  .picker { gap: 4px }
  .pick { font-size: 11px }
  .peek { font-size: 13px }
}
