.lane-bounds { margin: 0; padding-left: 1.3rem; text-align: start }
.lane-bounds li { margin: 0 }
.lane-bounds ::marker { color: var(--muted-foreground); font-size: 0.8rem }
