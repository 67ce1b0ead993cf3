.sliding { transition: translate var(--glide); }
.ready { cursor: pointer; }
.ready:hover { filter: brightness(1.1); }
