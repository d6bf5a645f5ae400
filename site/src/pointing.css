#chart { position: relative; cursor: crosshair; user-select: none; -webkit-tap-highlight-color: transparent }
