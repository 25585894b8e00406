.worktable {
  grid-area: table;
  position: relative;
  min-height: 0;
  background: radial-gradient(ellipse at 40% 35%, #332e29, #1e1b19);
  color: #fbf3e0;
  user-select: none;
}

#table { display: block; width: 100%; height: 100%; }

.piece { cursor: pointer; filter: drop-shadow(0 0.4px 0.6px #000a); transition: opacity 150ms; }
.piece.selected { filter: brightness(1.15) drop-shadow(0 0 1px #fff3cf); }
.piece.leaving { opacity: 0.25; }
