.unwritten { padding-left: 0.8rem; border-left: 3px solid #d9a657; }
