span { position: absolute; translate: -50% -50%; white-space: nowrap; pointer-events: none; }
.worth { padding: 0 0.55em; border-radius: 1em; background: #fff1b8e0; color: #4a3208; font-weight: 700; }
.ruler { color: #c9b8a6; font-size: 0.75em; }
.ring { aspect-ratio: 1; border: 3px solid #fff; border-radius: 50%; box-shadow: 0 0 1rem #0007; }
