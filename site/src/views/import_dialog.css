textarea { height: 8rem; font-family: ui-monospace, monospace }
