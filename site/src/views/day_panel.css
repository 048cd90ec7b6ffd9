.frame { box-shadow: inset 0 0 0 1px var(--foreground); }

.headcount {
  background: linear-gradient(to top, var(--filled) 55%, transparent 55%), var(--proper);
}

.released { background: var(--hatching), var(--no-show); }
.rescue { background: var(--rescued); }
