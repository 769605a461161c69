.stage { position: relative; overflow: hidden; }
canvas { position: absolute; inset: 0; width: 100%; height: 100%; touch-action: none; cursor: grab; outline-offset: -2px; }
.shakable { cursor: pointer; }
.alert { position: absolute; inset: 45% auto auto 50%; translate: -50%; }
h1 { position: absolute; inset: 0.6rem auto auto 1rem; margin: 0; color: #fff8e6; font-size: clamp(1.2rem, 2.2vw, 2rem); font-style: italic; text-shadow: 0 1px 8px #0006; pointer-events: none; }
.buttons { position: absolute; inset: 0.7rem 0.8rem auto auto; display: flex; flex-direction: column-reverse; gap: 0.4rem; }
button { border-color: #fff3; border-radius: 2rem; background: #0c1c30b0; }
