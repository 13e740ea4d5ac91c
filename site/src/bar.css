.bar {
  display: flex;
  height: var(--bar-height, 8px);
  border-radius: 3px;
  overflow: hidden;
  background: var(--bar-track, var(--secondary));
}

.bar > span { transition: width var(--glide) }
.used { background: var(--used) }
.conversion { background: var(--conversion) }
.idle { background: var(--idle) }
