p { margin: 0; }
.rescued { color: var(--rescued); }

dl {
  display: grid;
  grid-template-columns: repeat(auto-fit, minmax(9rem, 1fr));
  gap: 0.4rem;
  margin: 0.5rem 0 0;
  font-size: 0.8rem;
}

dl div {
  min-height: 4.3rem;
  padding: 0.4rem 0.6rem;
  border-radius: 8px;
  background: var(--vacant);
  line-height: 1.3;
}

dl .held { background: color-mix(in oklab, var(--no-show) 28%, var(--card)); }
dl .given { background: var(--rescued); color: var(--card); }
dt { color: inherit; font-weight: 700; }
dd { margin: 0; }
