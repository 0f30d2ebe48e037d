@import "stet/look";

@palette { color: #8b5fd0 }

:root {
  --radius: 12px;
  --font-heading: "Iowan Old Style", "Palatino Linotype", Palatino, Georgia, serif;
  --background: #16122a;
  --card: #221c3d;
  --popover: #2a2349;
  --border: #38305c;
  --primary: #ffd83a;
  --primary-foreground: #2a2005;
  --primary-text: #ffd83a;
}

/* Each part of the body has one color, wherever it's shown. */
[data-part="head"] { --part: #ff9c8a }
[data-part="feet"] { --part: #6fd6bd }
[data-part="crest"] { --part: #ffd83a }
[data-part="wings"] { --part: #a9b8ff }
