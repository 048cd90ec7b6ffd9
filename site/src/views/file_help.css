.help {
  display: grid;
  grid-template-columns: repeat(auto-fit, minmax(min(100%, 26rem), 1fr));
  gap: 0 2.5rem;
}

p, pre, ul, ol { margin: 0 0 0.6rem; }
pre { overflow-x: auto; font-size: 0.78rem; }

@media print { pre { white-space: pre-wrap; } }
