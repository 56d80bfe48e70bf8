.loaf { display: block; width: 100%; }
.paints { position: absolute; width: 0; height: 0; }
.risen { animation: rise 0.9s cubic-bezier(0.3, 0, 0.2, 1); }
.rise-mark path { fill: none; stroke: currentColor; opacity: 0.7; }
.rise-mark text { font: 600 13px var(--font-sans); fill: currentColor; text-anchor: end; }

@keyframes rise {
  from { transform: scaleY(var(--from)); }
}
