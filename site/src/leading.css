.handle { fill: transparent; cursor: grab; -webkit-tap-highlight-color: transparent }
.handle:active { cursor: grabbing }
