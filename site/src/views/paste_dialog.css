textarea { min-height: 9rem; font-family: ui-monospace, monospace; }
#reading { overflow-wrap: anywhere; }
