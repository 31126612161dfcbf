.guide {
  display: flex;
  flex-wrap: wrap;
  align-items: center;
  justify-content: center;
  gap: 16px;
  padding: 20px;
  border: var(--paper-dashes);
  border-radius: var(--paper-radius);
  background: var(--paper);
  color: var(--ink);
}

ol { display: grid; flex: 1 1 260px; gap: 12px; margin: 0; padding-left: 22px }
li { margin: 0 }
li::marker, li strong { font: 700 1.1rem/1.4 var(--font-heading) }
strong { display: block }

.examples { display: flex }
figure { width: 112px; margin: 0 }
figcaption { margin: 0; color: inherit; font-size: 13px; line-height: 1.3; text-align: center }
.good { color: var(--good) }
.bad { color: var(--bad) }
