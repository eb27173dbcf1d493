.entry { width: 3.6rem; padding: 0 0.3rem; text-align: center; font-variant-numeric: tabular-nums }
