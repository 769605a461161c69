@import "stet/look";
@palette { color: #f2c14e; gray: warm }

:root { --font-size: 14px; --font-heading: "Iowan Old Style", Palatino, Georgia, serif; }
body { margin: 0; background: #171311; }
main { display: grid; grid-template: minmax(16rem, 1fr) auto / minmax(0, 1fr); height: 100dvh; }

.stage { position: relative; }
.stage canvas { position: absolute; inset: 0; width: 100%; height: 100%; touch-action: none; }
.stage .alert { position: absolute; inset: 45% auto auto 50%; translate: -50%; }
