nav { display: flex; width: 100%; flex-wrap: wrap; align-items: center; gap: 6px 14px }
.segmented { background: light-dark(#ebe2ca, #0f140f) }
.stepper { display: flex; align-items: center; gap: 2px; white-space: nowrap }
.hoard { display: flex; align-items: center; gap: 4px; margin: 0 0 0 auto; font-weight: 700 }
.hoard :global(.bone) { width: 36px }
