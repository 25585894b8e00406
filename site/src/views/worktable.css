.worktable {
  grid-area: table;
  position: relative;
  min-height: 0;
  background: radial-gradient(ellipse at 40% 35%, #332e29, #1e1b19);
  color: #fbf3e0;
  user-select: none;
}

#table { display: block; width: 100%; height: 100%; }
