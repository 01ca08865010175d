.handles { position: absolute; height: 0; }
.object, .stretcher { position: absolute; top: -0.85cqw; height: 1.7cqw; min-width: 0; min-height: 0; }
.object { z-index: 1; left: 0; width: 100%; cursor: grab; outline-color: var(--glow); }
.stretcher { width: 1.5cqw; background: radial-gradient(circle, var(--glow) 0.36cqw, transparent 0.42cqw); cursor: ew-resize; }
.bass { right: 100%; }
.treble { left: 100%; }
.away { opacity: 0; }
