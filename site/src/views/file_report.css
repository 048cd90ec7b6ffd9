section { display: flex; flex-direction: column; gap: 0.3rem; margin-top: -0.5rem; font-size: 0.88rem; }
p { margin: 0; }
