nav { display: flex; width: 100%; flex-wrap: wrap; justify-content: space-between; gap: 6px 14px }
.segmented { background: light-dark(#ebe2ca, #0f140f) }
.stepper { display: flex; align-items: center; gap: 2px; white-space: nowrap }

@media (max-width: 520px) {
  nav { column-gap: 0 }
  .segmented button { padding-inline: 7px; font-size: 13px }
}
