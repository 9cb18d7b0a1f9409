textarea { field-sizing: fixed; width: 100%; height: 9rem; font: 0.8rem/1.5 ui-monospace, monospace; white-space: pre }
.skipped, .warnings, .arrivals { max-height: 9rem; overflow: auto; padding: 0; list-style: none }
