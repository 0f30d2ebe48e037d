.billing { display: grid; justify-items: end; gap: 6px; max-width: max(36%, 9.5rem); margin: 20px 22px 0 auto; text-align: right }
.billing small { color: #e2d2f7; font-size: 0.7rem; letter-spacing: 0.1em; text-transform: uppercase }
.billing strong { font: 700 clamp(1rem, 2vw, 1.5rem) / 1.1 var(--font-heading) }

.dots { display: inline-flex; flex-wrap: wrap; justify-content: end; gap: 3px }
.dots i { width: 0.65em; height: 0.65em; border-radius: 50%; background: var(--part); opacity: 0.3 }
.dots .lit { opacity: 1 }

@media (width < 1000px) {
  .billing { gap: 3px; margin: 14px 14px 0 auto }
  .billing small { font-size: 0.62rem; letter-spacing: 0.02em }
}
