.drawn { position: relative; height: 100%; outline: 2px dashed var(--ink); outline-offset: 1px }
canvas { position: absolute; inset: 0; width: 100%; height: 100% }

.drawn::after {
  content: "";
  position: absolute;
  inset: 0;
  background: repeating-linear-gradient(135deg, transparent 0 5px, rgb(255 255 255 / 0.55) 5px 6px);
  pointer-events: none;
}
