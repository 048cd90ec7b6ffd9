.summary { margin: 0; font-size: 1.05rem; }
