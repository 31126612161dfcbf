.lesson {
  display: grid;
  grid-template-columns: 1fr minmax(0, 42%);
  align-items: center;
  gap: 12px;
  margin-top: 10px;
  padding-top: 10px;
  border-top: var(--paper-dashes);
}

p { margin: 0; color: var(--bad); font-size: 1.05rem; font-weight: 700 }
p:only-child { grid-column: 1 / -1 }
figure { margin: 0 }
figure :global(svg) { max-width: 140px; margin-inline: auto }
figcaption { margin: 0; color: inherit; font-size: 13px; text-align: center }
span { white-space: nowrap }
