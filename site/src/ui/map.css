.map {
  position: relative;
  overflow: hidden;
  border: 2px solid var(--ink);
  border-radius: 14px;
  user-select: none;
}

svg { display: block; width: 100%; height: auto }
