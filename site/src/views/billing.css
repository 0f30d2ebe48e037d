.billing { position: absolute; top: 20px; right: 22px; display: grid; justify-items: end; gap: 6px; max-width: 36%; text-align: right }
.billing small { color: #e2d2f7; font-size: 0.7rem; letter-spacing: 0.1em; text-transform: uppercase }
.billing strong { font: 700 clamp(1rem, 2vw, 1.5rem) / 1.1 var(--font-heading) }

.dots { display: inline-flex; gap: 3px }
.dots i { width: 0.65em; height: 0.65em; border-radius: 50%; background: var(--part); opacity: 0.3 }
.dots .lit { opacity: 1 }

@media (width < 1000px) {
  .billing { top: 14px; right: 14px; gap: 3px }
  .billing small { font-size: 0.62rem; letter-spacing: 0.02em; white-space: nowrap }
}
