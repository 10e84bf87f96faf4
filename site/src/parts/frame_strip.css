/* frame_strip.stet sets both variables, and says why. */
.margins { padding: 0 calc(100% * var(--drawing-margin) / var(--drawing-width)) }

.strip {
  position: relative;
  display: flex;
  height: 46px;
  border-radius: 3px;
  cursor: ew-resize;
  touch-action: pan-y;
  user-select: none;
}

.frame {
  display: grid;
  flex: none;
  place-items: center;
  background: #33386d;
  box-shadow: inset 1px 0 #7f86cc;
  container-type: inline-size;
}

.frame:last-of-type { box-shadow: inset 1px 0 #7f86cc, inset -1px 0 #7f86cc }
.frame:hover { background: #434989 }
.frame.stutter { background: #6b5433 }
.length { color: #ffe2a8; font: 600 0.72rem var(--font-code); white-space: nowrap }

@container (max-width: 64px) {
  .length { writing-mode: vertical-rl; font-size: 0.58rem }
}

@container (max-width: 14px) {
  .length { display: none }
}

.handle { position: absolute; inset-block: -4px; width: 3px; margin-left: -1px; background: white }

.handle::after {
  content: "↔";
  position: absolute;
  top: -17px;
  left: -11px;
  width: 25px;
  border-radius: 50%;
  background: white;
  color: var(--panel);
  font: 700 16px/25px var(--font-sans);
  text-align: center;
  box-shadow: 0 0 0 4px #ffffff30;
}

.dragging .handle::after { background: var(--warn) }
.help { margin: 0.5rem 0 0.7rem; color: var(--dim); font-size: 0.8rem; text-align: center }
