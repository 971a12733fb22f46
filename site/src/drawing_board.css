div.board {
  --line: light-dark(#3f6b3520, #ffffff12);
  background-image: linear-gradient(var(--line) 1px, transparent 1px), linear-gradient(90deg, var(--line) 1px, transparent 1px);
  background-size: calc(100% / var(--columns)) calc(100% / var(--rows));
  cursor: crosshair;
  touch-action: none;
}

button { cursor: move }
.retired { opacity: .55 }

.corner {
  position: absolute;
  inset: auto 0 0 auto;
  width: 1.3em;
  height: 1.3em;
  background: linear-gradient(135deg, transparent 55%, currentColor 55% 62%, transparent 62% 75%, currentColor 75% 82%, transparent 82%);
  cursor: nwse-resize;
}

.sketch { display: grid; place-content: center; height: 100%; border: 2px dashed var(--primary); border-radius: .5em; background: #8a6a4640 }
