h2 { font-size: 1.4rem; }
textarea { min-height: 8rem; max-height: 14rem; font-variant-numeric: tabular-nums; white-space: pre; }
.preview { display: flex; flex-wrap: wrap; gap: 0.4rem; margin: 0; padding: 0; }
.preview li { margin: 0; }
.alert { overflow-wrap: anywhere; }
