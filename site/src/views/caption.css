.caption {
  position: absolute;
  inset: auto 0 0;
  margin: 0;
  padding: 14px 14px 9px;
  background: linear-gradient(transparent, #33204a 60%);
  font: clamp(0.9rem, 2.4vw, 1.15rem) / 1.15 var(--font-heading);
  text-align: center;
}
