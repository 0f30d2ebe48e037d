@import "stet/look";

@palette { color: #ffd83a; gray: cool }

:root {
  --radius: 12px;
  --narrow-stage-height: 44svh;
  --pile-height: clamp(5.5rem, 50dvh - 8.5rem, 15rem);
  --font-heading: "Iowan Old Style", "Palatino Linotype", Palatino, Georgia, serif;

  /* The page is always dark on a screen, so the light colors are only for paper. */
  --background: light-dark(#fff, #16122a);
  --card: light-dark(#fff, #221c3d);
  --popover: light-dark(#fff, #2a2349);
  --muted-foreground: light-dark(#555, #b4abd2);
  --border: light-dark(#ddd, #38305c);
  --accent: light-dark(#eee, #2d2650);
}

h1, h2, h3 { font-family: var(--font-heading); letter-spacing: 0 }

/* Each part of the body has one color, wherever it's shown. */
[data-part="head"] { --part: #ff9c8a }
[data-part="feet"] { --part: #6fd6bd }
[data-part="crest"] { --part: #ffd83a }
[data-part="wings"] { --part: #a9b8ff }

/* Here the stage stays at the top (stage.css), and mustn't hide a control that gets the focus. */
@media (width < 1000px) and (height >= 640px) {
  html { scroll-padding-top: calc(var(--narrow-stage-height) + 16px) }
}
