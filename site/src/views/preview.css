figure { display: grid; grid-template-rows: minmax(0, 1fr) auto; margin: 0; padding-bottom: 0.25rem; border-radius: 0.6rem; background: #ffffff0a; contain: size; }
svg { width: 100%; height: 100%; }
line { stroke: var(--hue); stroke-width: 0.09; stroke-linecap: round; opacity: 0.85; }
figcaption { display: grid; margin: 0; text-align: center; line-height: 1.2; }
strong { color: var(--hue); font-size: 1.2em; }

@media (prefers-reduced-motion: no-preference) {
  line { animation: flash 3s infinite; }
}

@keyframes flash {
  0% { opacity: 1; stroke: #fff; stroke-width: 0.16; }
  10% { opacity: 0.85; stroke: var(--hue); stroke-width: 0.09; }
}
